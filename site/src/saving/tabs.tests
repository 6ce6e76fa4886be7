// Every tab shows the one saved season, and a tab that has fallen behind erases nothing.
import json
import test_tabs { BrowserTab, css, open_tab }
import ../fixture { dearest_on_rack, open_shop, start_over, unroll, ways_to_save }
import ../rules/game { Game, Move, arranged }
import ../rules/samples { parvin, sample, two_hearts }
import ../rules/seasons { finished_season, garden_season, played, rich_weekend }
import ./mishaps { save_unheard }

with test_tabs

test "a new season has a full rack, and a reload brings the same visitor" {
  tab = open_tab("/")
  expect tab.count(css(".rack .pile")) == 12 and tab.texts(css(".cash")) == ["236 dinars"]
  before = tab.screen()
  tab.reload()
  expect tab.screen() == before
}

test "two tabs share one season" {
  first = open_shop()
  second = open_tab("/")
  unroll(first, ["Nice"])
  unroll(second, ["Plum"])
  for tab in [first, second] { expect tab.is_visible("4 cups of tea left") }
}

test "a tab that missed the first lease doesn't pay for the second" {
  tab = open_shop(rich_weekend())
  save_unheard(tab, played(rich_weekend(), [:move_premises]))
  tab.click("Move in for 250")
  expect tab.texts(css(".cash")) == ["695 dinars"] and tab.is_enabled("Move in for 600")
}

test "a tab that was left at the finale erases neither a later season nor its record" {
  tab = open_shop(finished_season())
  save_unheard(tab, rich_weekend())
  tab.store(:local, "best", "5000", is_heard: false)
  tab.click("Begin a new season")
  expect (tab.texts(css(".cash")), tab.stored(:local, "best")) == (["945 dinars"], "5000")
}

test "a yes to giving up one season doesn't erase another that has begun since" {
  tab = open_shop()
  for button in ["How to play", "Start a new season…"] { tab.click(button) }

  other = open_tab("/")
  start_over(other)
  for button in [dearest_on_rack, "Ask", "Next visitor"] { other.click(button) }

  tab.click("Give it up")
  expect other.texts(css(".calendar")) == ["Week 1 of 10 · Visitor 2 of 3"]
}

test "a counter or a recap gives way to another tab's season, which has no such carpet" {
  moves = [Move.unroll(15), :ask(15, 90)]
  season = arranged(parvin, [sample(15, two_hearts, 100)])
  tab = open_shop(played(season, moves[..each(1, 2)]))
  expect tab.has_text(css(".margin, .profit"), "cost 50")
  tab.store(:local, "season", json.encode(played(garden_season(), [:unroll(3)])))
  expect tab.texts(css(".margin")) == ["It cost 84, so you'd gain 100."]
}

fn saved_in(tab: BrowserTab) -> Game? { json.try_decode<Game>(try tab.stored(:local, "season")) }

test "a press changes only the season that was on the screen, and otherwise the tab catches up" {
  set_time_limit(120s)
  ways = ways_to_save()
  (seen, presses) = ways[each(0..ways.size)]
  moves = [Move.unroll(4), :say_goodbye, :carry_on]
  other = match each("none", "haggling", "between visitors", "at the workshops") {
    "haggling" => some(played(Game(8), moves[..1]))
    "between visitors" => some(played(Game(8), moves[..2]))
    "at the workshops" => some(played(Game(8), moves[..] + moves + moves))
    else => none
  }

  tab = open_shop(seen)
  if other is some(missed) { save_unheard(tab, missed) }
  for target in presses { tab.click(target) }
  if other is some(missed) {
    expect saved_in(tab) == missed and tab.texts(css(".cash")) == ["236 dinars"]
  } else {
    expect saved_in(tab) is some(changed) and changed != seen
  }
}
