// Play goes on when storage is full, and the sign says that it isn't saved.
import random
import test_tabs { BrowserTab, css, open_tab, role, wait }
import ../fixture { ask, cash_in, open_shop, open_workshops, play_on, start_over, unroll }
import ../rules/seasons { garden_season }
import ./mishaps { Beginning, Disk, crash, open_two_tabs, season_in }

with test_tabs

test "play goes on while storage is full, and is all saved once there's room" {
  tab = open_shop()
  tab.set_storage_full(true)
  unroll(tab, ["Nice", "Dream"])
  tab.set_storage_full(false)
  unroll(tab, ["Plum"])
  tab.reload()
  expect tab.texts(css(".heard b")) == ["Nice", "Dream", "Plum"]
}

fn has_sign(tab: BrowserTab) -> Bool {
  tab.texts(css(".top-bar .unsaved")).any(text => text.contains("couldn't be saved"))
}

fn cash_and_sign(tab: BrowserTab) -> (Int, Bool) { (cash_in(tab), has_sign(tab)) }

fn expect_sign_in_view(tab: BrowserTab, height: Int) {
  for _ in 0..tab.count(role(:button, "Dismiss")) { tab.click("Dismiss") }
  expect has_sign(tab) and tab.count(css(".unsaved button")) == 0
  sign = tab.bounding_box(css(".unsaved"))
  expect sign.y >= 0.0 and sign.y + sign.height <= F64(height)
  expect not tab.overflows_horizontally(css("html"))
  for control in tab.bounding_boxes(css("button, input")) { expect not sign.overlaps(control) }
}

test "every screen has the sign while storage is full, and it goes with the next save" {
  set_time_limit(120s)
  (width, height) = each((1366, 768), (390, 844))
  tab = open_shop(garden_season())
  tab.resize(width, height)
  unroll(tab, ["Fine Mat"])
  expect not has_sign(tab)
  tab.set_storage_full(true)
  ask(tab, 217)
  for button in [
    "Next visitor",
    "Unroll Rustic Mat",
    "Ask",
    "Next visitor",
    "Unroll Garden Rug",
    "Say goodbye",
    "Visit the workshops",
    "Write to Kaveh",
  ] {
    wait(1s)
    tab.scroll_by(css(".top-bar"), 0.0, -9000.0)
    expect_sign_in_view(tab, height)
    tab.click(button)
  }

  tab.set_storage_full(false)
  tab.click("Open for week 2")
  shown = season_in(tab)
  expect not has_sign(tab)
  tab.reload()
  expect season_in(tab) == shown and not has_sign(tab)

  tab.set_storage_full(true)
  play_on(tab)
  expect has_sign(tab)
}

test "a tab that failed to save while another played on keeps the sign, and erases nothing" {
  first = open_shop(garden_season())
  unroll(first, ["Fine Mat"])
  second = open_tab("/")
  first.set_storage_full(true)
  ask(first, 217)
  expect cash_and_sign(first) == (834, true)
  first.set_storage_full(false)
  ask(second, 200)
  expect cash_and_sign(second) == (816, false)

  saved = second.stored(:local, "season")
  for _ in 0..2 {
    play_on(first)
    expect cash_and_sign(first) == (834, true) and first.stored(:local, "season") == saved
  }

  start_over(first)
  expect has_sign(first) and first.stored(:local, "season") == saved
  if each(false, true) {
    expect cash_and_sign(crash([first, second], Disk {})[0]) == (816, false)
  } else {
    first.reload()
    expect cash_and_sign(first) == (816, false)
  }
}

type Trouble = play | start_over | reload | fill | make_room

test "a season that's on a screen with no sign is safe, and a save that works takes the sign away" {
  set_time_limit(180s)
  beginning = each(Beginning.old_season, :old_finale)
  var rng = random.stream(each(0..4), Int(beginning))
  (tabs, disk) = open_two_tabs(beginning)

  // This tab makes no move, so it shows what's saved.
  watcher = open_tab("/")
  var steps = Trouble.all[..] + [Trouble.fill, :make_room, :make_room] + [Trouble.play; 5]
  rng.shuffle(edit steps)
  for step in steps {
    tab = tabs[rng.below(2)]
    before = tab.stored(:local, "season")
    match step {
      :play => play_on(tab)
      :start_over => start_over(tab)
      :reload => tab.reload()
      :fill => tab.set_storage_full(true)
      :make_room => tab.set_storage_full(false)
    }

    wait(2s)
    saved = season_in(watcher)
    for one in tabs { expect has_sign(one) or season_in(one) == saved }
    if tab.stored(:local, "season") != before { expect not has_sign(tab) and not has_sign(watcher) }
  }

  saved = season_in(watcher)
  expect season_in(crash(tabs + [watcher], disk)[0]) == saved
}

test "a best fortune that failed to save is saved with the next move" {
  (tabs, disk) = open_two_tabs(:old_finale)
  tabs[0].set_storage_full(true)
  tabs[0].click("Begin a new season")
  expect has_sign(tabs[0])
  tabs[0].set_storage_full(false)
  other_best = each(none, some(1200), some(9000))
  if other_best is some(best) { tabs[0].store(:local, "best", "{best}") }
  play_on(tabs[0])
  expect not has_sign(tabs[0])
  expect crash(tabs, disk)[0].stored(:local, "best") == "{max(1400, other_best else 0)}"
}

test "what a crash took is shown with the sign if there's no room for it, and isn't lost" {
  (tabs, disk) = open_two_tabs(:old_season)
  unroll(tabs[0], ["Fine Mat"])
  ask(tabs[0], 217)
  tabs[0].set_storage_full(true)
  tab = crash(tabs, disk)[0]
  expect cash_and_sign(tab) == (834, true)
  tab.set_storage_full(false)
  tab.reload()
  expect cash_and_sign(tab) == (834, false)
}

test "a dialog that may hide the top bar has the sign too" {
  set_time_limit(120s)
  tab = open_workshops()
  tab.set_storage_full(true)
  tab.click("Fund a loom for 60")
  tab.click(
    each("Ledger", "How to play", "Look closely at Nice", css(`[data-workshop="camp"] .order`))
  )
  expect tab.texts(css("dialog .unsaved")) == tab.texts(css(".top-bar .unsaved")) and has_sign(tab)
}
