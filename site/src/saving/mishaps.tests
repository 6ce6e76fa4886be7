// What the tests of saving share: a frozen tab, a crash, and two tabs to try them on.
import json
import test_tabs { BrowserTab, css, open_blank_tab, open_tab }
import ../rules/game { Game }
import ../rules/seasons { finished_season, garden_season }

// A tab that the browser has frozen doesn't hear what the others save.
pub fn save_unheard(tab: BrowserTab, game: Game) {
  tab.store(:local, "season", json.encode(game), is_heard: false)
}

// A killed browser's local storage is as it was when it last went to the disk. Its files are whole.
pub data Disk { local: Map<Text, Text> = Map() }

pub fn written_out(tab: BrowserTab) -> Disk {
  keys = tab.stored_keys(:local)
  Disk { local: Map.of(keys, key => (key, tab.stored(:local, key) else panic("{key} has gone"))) }
}

// Every tab stops at once, and then each is opened again.
pub fn crash(tabs: [BrowserTab], disk: Disk) -> List<BrowserTab> {
  reopened = tabs.map(_ => open_blank_tab())
  for tab in tabs { tab.close() }
  for key in reopened[0].stored_keys(:local) + disk.local.keys() {
    reopened[0].store(:local, key, disk.local.get(key))
  }

  for tab in reopened { tab.visit("/") }
  reopened
}

pub type Beginning = first_visit | old_season | old_finale | refused_save

table Beginning.saves(self) -> List<(Text, Text)> {
  :first_visit  => []
  :old_season   => [("season", json.encode(garden_season())), ("best", "7000")]
  :old_finale   => [("season", json.encode(finished_season())), ("best", "1000")]
  :refused_save => [("season", "junk")]
}

pub fn open_two_tabs(beginning: Beginning) -> (List<BrowserTab>, Disk) {
  first = open_blank_tab()
  for (key, text) in beginning.saves() { first.store(:local, key, text) }
  disk = written_out(first)
  first.visit("/")
  ([first, open_tab("/")], disk)
}

// The season that's on the screen, without any notice.
pub fn season_in(tab: BrowserTab) -> List<Text> { tab.texts(css(".calendar, .cash, main")) }
