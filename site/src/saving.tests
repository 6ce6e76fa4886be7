// What's left of the player's play, whatever befalls the browser.
import json
import test_tabs { BrowserTab, css, open_blank_tab, open_tab, wait }
import ./fixture { kaveh_season, open_shop, unroll }
import ./rules/game { Game, Move }

with test_tabs

// A killed browser's local storage is as it was when it last went to the disk. Its files are whole.
type Disk { local: Map<Text, Text> = Map() }

fn written_out(tab: BrowserTab) -> Disk {
  keys = tab.stored_keys(:local)
  Disk { local: Map.of(keys, key => (key, tab.stored(:local, key) else panic("{key} has gone"))) }
}

fn crash(tabs: [BrowserTab], disk: Disk) {
  for key in tabs[0].stored_keys(:local) + disk.local.keys() {
    tabs[0].store(:local, key, disk.local.get(key), is_heard: false)
  }

  for tab in tabs { tab.reload() }
}

fn finished_season() -> Game {
  var game = kaveh_season(week: 10, turn: 3)
  for move in [Move.say_goodbye, :carry_on] { game.play(move) }
  game
}

// Makes a move, whichever screen the tab is at.
fn play_on(tab: BrowserTab) {
  onward = [".recap .primary", ".haggle .primary", "main > header .primary"].first_where(
    button => tab.count(css(button)) > 0
  )
  wait(1s)
  tab.click(css(onward else ".rack li:first-child button"))
}

fn start_over(tab: BrowserTab) {
  for button in ["How to play", "Start a new season…", "Give it up"] { tab.click(button) }
}

type Beginning = first_visit | old_season | old_finale | refused_save

table Beginning.saves(self) -> List<(Text, Text)> {
  :first_visit  => []
  :old_season   => [("season", json.encode(kaveh_season())), ("best", "7000")]
  :old_finale   => [("season", json.encode(finished_season())), ("best", "1000")]
  :refused_save => [("season", "junk")]
}

fn open_two_tabs(beginning: Beginning) -> ([BrowserTab; 2], Disk) {
  first = open_blank_tab()
  for (key, text) in beginning.saves() { first.store(:local, key, text) }
  disk = written_out(first)
  first.visit("/")
  ([first, open_tab("/")], disk)
}

// The season that's on the screen, without any notice.
fn season_in(tab: BrowserTab) -> List<Text> { tab.texts(css(".calendar, .cash, main")) }

type Tab = left | right
type Step = play(Tab) | start_over(Tab) | reload(Tab) | write_out | crash
type Steps = List<Step> where it.size <= 5

test "a crash loses no move, new season or best fortune, however far behind the disk is" (
  beginning: Beginning,
  steps: Steps,
) {
  set_time_limit(180s)
  (tabs, at_first) = open_two_tabs(beginning)
  var disk = at_first
  for step in steps[..] + [Step.crash] {
    match step {
      :play(tab) => play_on(tabs[Int(tab)])
      :start_over(tab) => start_over(tabs[Int(tab)])
      :reload(tab) => tabs[Int(tab)].reload()
      :write_out => disk = written_out(tabs[0])
      :crash => {
        wait(2s)
        (shown, best) = (season_in(tabs[0]), tabs[0].stored(:local, "best"))
        crash(tabs, disk)
        for tab in tabs {
          expect (season_in(tab), tab.stored(:local, "best")) == (shown, best)
        }
      }
    }
  }
}

test "what's brought back never replaces play that an older version of the page has saved since" {
  tab = open_shop(kaveh_season())
  unroll(tab, ["Fine Mat"])
  var later = kaveh_season()
  for move in [Move.unroll(3), :ask(3, 217)] { later.play(move) }
  disk = written_out(tab)
  tab.store(:local, "season", json.encode(later), is_heard: each(true, false))
  tab.reload()
  expect tab.texts(css(".cash")) == ["834 dinars"]
  crash([tab], disk)
  expect tab.texts(css(".cash")) == ["834 dinars"]
}
