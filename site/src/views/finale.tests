import test_tabs { css }
import ../fixture { ask, open_shop, unroll }
import ../rules/game { Move }
import ../rules/seasons { garden_season, known_season, played }

with test_tabs

test "the last visitor closes the books, and the honors go to the right carpets" {
  tab = open_shop(known_season(week: 10, turn: 3))
  unroll(tab, ["Showpiece", "Doormat", "Nice"])
  ask(tab, 150)
  tab.click("Close the books")
  expect tab.texts(css(".finale > header h2, .result")) == [
    "A Pourer of Tea",
    "You turned 1,400 dinars into 1,500, in cash and stock, and sold visitors 1 carpet.",
  ]
  expect tab.texts(css(".honors h3")) == ["Nice", "Showpiece"]
  expect tab.texts(css(".honors article > p:last-child"))
    == ["Bought for 50, and sold for 150.", "Bought for 350, and earned 42 by being shown."]
  expect tab.texts(css(".homes .price, .homes small"))
    == ["Sold for 150", "Parvin the teacher, week 10"]
  tab.click("Begin a new season")
  expect tab.is_visible("Week 1 of 10 · Visitor 1 of 3")
    and tab.texts(css(".cash")) == ["236 dinars"]
  expect tab.stored(:local, "best") == "1500"
}

test "a season without a sale has no honors, and doesn't displace the record" {
  tab = open_shop(known_season(week: 10, turn: 3))
  tab.store(:local, "best", "5000")
  unroll(tab, ["Nice"])
  tab.click("Say goodbye")
  tab.click("Close the books")
  expect tab.count(css(".carpet-card")) == 0 and tab.is_visible("Your best is 5,000.")
  tab.click("Begin a new season")
  expect tab.stored(:local, "best") == "5000"
}

test "a fortune that beats the record says so, and takes its place" {
  tab = open_shop(known_season(week: 10, turn: 3))
  tab.store(:local, "best", "1399")
  unroll(tab, ["Nice"])
  for button in ["Say goodbye", "Close the books"] { tab.click(button) }
  expect tab.is_visible("That beats your best of 1,399.")
  tab.click("Begin a new season")
  expect tab.stored(:local, "best") == "1400"
}

test "a fortune that ties with the record doesn't beat it" {
  tab = open_shop(garden_season(week: 10, turn: 3))
  tab.store(:local, "best", "1554")
  unroll(tab, ["Fine Mat"])
  ask(tab, 217)
  tab.click("Close the books")
  expect tab.texts(css(".result b, .record")) == ["1,554", "Your best is 1,554."]
}

test "the best sale is the one with the most profit, and not the highest price" {
  season = known_season(week: 10, turn: 2)
  dear_at_a_loss = [Move.unroll(1), :ask(1, 170), :carry_on]
  cheap_at_a_smaller_loss = [Move.unroll(7), :ask(7, 1), :carry_on]
  tab = open_shop(played(season, dear_at_a_loss[..] + cheap_at_a_smaller_loss))
  expect tab.texts(css(".homes h3")) == ["Showpiece", "Doormat"]
  expect tab.texts(css(".honors h3")) == ["Doormat"]
}
