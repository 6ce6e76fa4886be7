import test_tabs { BrowserTab, css, open_tab, wait }
import ../fixture {
  ask, cash_in, design_at, open_shop, open_workshops, see_out, start_over, unroll,
}
import ../rules/game { arranged }
import ../rules/samples { no_hearts, parvin, sample }
import ../rules/seasons { known_season, played, rich_weekend }

with test_tabs

const camp = `[data-workshop="camp"]`

fn number_in(tab: BrowserTab, selector: Str) -> Int {
  text = tab.texts(css(selector)).first() else panic("nothing matches {selector}")
  text.words().list().filter_map(word => word.replace(",", "").to_int()).first()
    else panic("there's no number")
}

test "the third visitor leads to the workshops, with the week's takings, and on to the next week" {
  tab = open_shop(known_season(turn: 3))
  unroll(tab, ["Nice"])
  ask(tab, 90)
  tab.click("Visit the workshops")
  expect tab.texts(css(".takings"))
    == ["This week you sold 1 carpet for 90 dinars. The rack has room for 8 more."]
  tab.click("Open for week 2")
  expect tab.is_visible("Week 2 of 10 · Visitor 1 of 3")
  for _ in 0..3 { see_out(tab) }
  expect tab.has_text(css(".takings"), "you sold 0 carpets for 0 dinars")
}

test "a purchase costs what its button says, and joins the rack" {
  tab = open_workshops()
  cost = number_in(tab, "{camp} .buy")
  expect cost == number_in(tab, "{camp} .tag") * 68 / 100
  name = tab.texts(css("{camp} h3"))[0]
  tab.click(css("{camp} li:first-child .buy"))
  expect cash_in(tab) == 700 - cost and tab.texts(css(".bought")) == ["Bought for {cost}"]
  expect tab.texts(css(".stockroom h3")).has(name) and tab.is_visible("8 of 14")
}

test "a loom is bought once by a double click, and keeps its promise" {
  tab = open_workshops()
  for _ in 0..2 { tab.click(css("{camp} .fund")) }
  expect tab.texts(css(".cash")) == ["640 dinars"] and tab.count(css("{camp} .buy")) == 3
  expect number_in(tab, "{camp} .buy") == number_in(tab, "{camp} .tag") * 57 / 100
  expect tab.count(css("{camp} > div svg rect")) == 2
  wait(1s)
  tab.click("Fund a loom for 140")
  expect tab.texts(css("{camp} .terms")) == [
    "Stripes and Octagons. Ready-made weaves: rustic, sturdy, fine. A commission can have any weave.",
    "You pay 46% of the tag.",
  ]
}

test "each workshop, its third loom and the help say that only ready-made weaves are limited" {
  tab = open_workshops()
  for cost in [60, 120, 250] { tab.click("Fund a loom for {cost}") }
  expect tab.texts(css(".about .terms:first-of-type")) == [
    "Stripes and Octagons. Ready-made weaves: rustic, sturdy. A commission can have any weave.",
    "Garden and Tree. Ready-made weaves: sturdy, fine. A commission can have any weave.",
    "Trellis and Medallion. Ready-made weaves: fine, silk. A commission can have any weave.",
  ]

  terms = "Another loom would add a carpet here each week, and you'd pay 46% of the tag."
  expect tab.texts(css(".vacant .terms")) == [
    "{terms} Ready-made carpets would come in the fine weave too.",
    "{terms} Ready-made carpets would come in silk too.",
    "{terms} One ready-made carpet a week would be a masterpiece.",
  ]

  tab.click("How to play")
  expect tab.has_text(css(".help"), "in any weave, however few looms it has")
  expect tab.has_text(css(".help"), "Only its ready-made carpets are limited to certain weaves.")
}

test "a lease moves the shop, and the next one is out of reach" {
  tab = open_workshops()
  expect tab.texts(css(".lease p")) == [
    "Room for 14 carpets. Visitors carry 90–640 dinars.",
    "Room for 16 carpets. Visitors carry 200–1,350 dinars.",
  ]
  tab.click("Move in for 250")
  expect tab.texts(css(".lease h2")) == ["Shop on Dyers' Lane", "Gallery on the square"]
  expect tab.texts(css(".cash")) == ["450 dinars"] and tab.is_disabled("Move in for 600")
}

test "the finest address has nowhere to move on to" {
  season = arranged(parvin, [], turn: 3, premises: :emporium)
  tab = open_shop(played(season, [:say_goodbye, :carry_on]))
  expect tab.texts(css(".lease :is(h2, p)")) == [
    "Emporium under the dome",
    "Room for 20 carpets. Visitors carry 920–3,800 dinars.",
    "There's no finer address in the city.",
  ]
  expect tab.count(css(".lease button")) == 0
}

test "the dealer takes a carpet only once that's been confirmed" {
  tab = open_workshops()
  tab.click("Sell Showpiece to the dealer for 245")
  tab.click("Keep it")
  expect tab.is_visible("7 of 14")
  tab.click("Sell Showpiece to the dealer for 245")
  tab.click("Sell it")
  expect tab.is_visible("6 of 14") and tab.texts(css(".cash")) == ["945 dinars"]
  expect tab.has_text(css(".takings"), "you sold 0 carpets")
}

test "the dealer's offer lapses if another tab has put a different season in its place" {
  tab = open_workshops()
  tab.click("Sell Nice to the dealer for 35")

  // In the new season, the carpet with Nice's serial has a tag of 140.
  other = open_tab("/")
  start_over(other)
  for _ in 0..3 { see_out(other) }

  tab.click("Sell it")
  expect tab.texts(css(".cash")) == ["236 dinars"] and tab.is_visible("12 of 14")
}

test "a visitor who's invited back keeps their secrets, and the notes on them are kept" {
  tab = open_shop(known_season(turn: 3))
  unroll(tab, ["Middling"])
  tab.click("Invite back")
  expect tab.is_visible("Parvin will be back next week") and tab.count(css(".loves")) == 0
  tab.click("Visit the workshops")
  expect tab.texts(css(".guest .loved")) == ["Sturdy"]
  tab.click("Open for week 2")
  expect tab.texts(css(".speaker")) == ["Parvin the teacher"]
    and tab.is_visible("6 cups of tea left")
  expect tab.texts(css(".notebook .loved")) == ["Sturdy"]
  unroll(tab, ["Dream"])
  expect not tab.is_visible("Invite back")
  ask(tab, 300)
  expect tab.is_visible("You got the very last dinar.")
}

test "a full rack says so, and nothing can be bought or ordered" {
  season = arranged(parvin, List.filled_by(14, place => sample(place + 1, no_hearts, 10)), turn: 3)
  tab = open_shop(played(season, [:say_goodbye, :carry_on]))
  expect tab.has_text(css(".takings"), "The rack is full")
  expect tab.count(css(".buy:disabled")) == 6
  design_at(tab, "camp", [])
  expect tab.is_visible("Your rack is full.") and tab.is_disabled("Order it for 80")
}

test "a slow double click takes one lease" {
  tab = open_shop(rich_weekend())
  tab.click(css(".lease button"))
  wait(450ms)
  tab.click(css(".lease button"))
  expect tab.texts(css(".cash")) == ["695 dinars"]
}

test "a second investment is dropped only if it's on the same button, within half a second" {
  set_time_limit(120s)
  buttons = [
    (".lease button", 250, 600),
    (`[data-workshop="camp"] .fund`, 60, 140),
    (`[data-workshop="family"] .fund`, 120, 300),
  ]
  (first, second, gap) = (buttons[each(0..3)], buttons[each(0..3)], each(50ms, 450ms, 600ms))

  tab = open_shop(rich_weekend())
  tab.click(css(first.0))
  wait(gap)
  tab.click(css(second.0))
  second_cost = if second != first { second.1 } else if gap > 500ms { second.2 } else { 0 }
  expect cash_in(tab) == 945 - first.1 - second_cost
}
