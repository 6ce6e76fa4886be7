import json
import test_tabs { BrowserTab, css, open_tab }
import ./fixture { known_season, open_shop }

with test_tabs

fn played(take game: Game, moves: [Move]) -> Game {
  for move in moves { game.play(move) }
  game
}

// It has 945 dinars, which would pay for the first two leases.
fn rich_weekend() -> Game {
  played(known_season(turn: 3), [:say_goodbye, :carry_on, :sell_to_dealer(1)])
}

fn finished_season() -> Game {
  played(known_season(week: 10, turn: 3), [:say_goodbye, :carry_on])
}

// A tab that the browser has frozen doesn't hear what the others save.
fn save_unheard(tab: BrowserTab, game: Game) {
  tab.store(:local, "season", json.encode(game), is_heard: false)
}

test "a tab that missed the first lease doesn't pay for the second" {
  tab = open_shop(rich_weekend())
  save_unheard(tab, played(rich_weekend(), [:move_premises]))
  tab.click("Move in for 250")
  expect tab.texts(css(".cash")) == ["695 dinars"] and tab.is_enabled("Move in for 600")
}

test "a tab that was left at the finale erases neither a later season nor its record" {
  tab = open_shop(finished_season())
  save_unheard(tab, rich_weekend())
  tab.store(:local, "best", "5000", is_heard: false)
  tab.click("Begin a new season")
  expect (tab.texts(css(".cash")), tab.stored(:local, "best")) == (["945 dinars"], "5000")
}

test "a yes to giving up one season doesn't erase another that has begun since" {
  tab = open_shop()
  for button in ["How to play", "Start a new season…"] { tab.click(button) }

  other = open_tab("/")
  for button in ["How to play", "Start a new season…", "Give it up"] { other.click(button) }
  for button in [css(".rack li:first-child button"), "Ask", "Next visitor"] { other.click(button) }

  tab.click("Give it up")
  expect other.texts(css(".calendar")) == ["Week 1 of 10 · Visitor 2 of 3"]
}
