import test_tabs { BrowserTab, css, open_tab }
import ./fixture { ask, cash_in, open_shop, open_workshops, see_out, unroll }
import ./rules/seasons { garden_season, known_season }

with test_tabs

test "the README's first visit goes as it says, at either price" {
  tab = open_shop(garden_season())
  unroll(tab, ["Silk Rug", "Fine Mat"])
  expect tab.texts(css(".cash b, .total dd")) == ["596", "317"]
  expect [1, 2].map(place => tab.count(css(".heard li:nth-child({place}) .lit"))) == [1, 3]
  if each(true, false) {
    ask(tab, 300)
    expect tab.texts(css(".cash b, .earned")) == ["896", "✦ earned 83"]
  } else {
    ask(tab, 217)
    expect cash_in(tab) == 834 and tab.has_text(css(".book-news"), "Kaveh joins")
  }
}

test "a season is given up only once that's been confirmed, and sets no record" {
  tab = open_shop()
  for button in ["How to play", "Start a new season…", "Cancel"] { tab.click(button) }
  expect tab.texts(css(".cash")) == ["700 dinars"]
  expect tab.texts(css(".scale b")) == ["25%", "55%", "100%", "155%", "220%"]
  for button in ["Start a new season…", "Give it up"] { tab.click(button) }
  expect tab.texts(css(".cash")) == ["236 dinars"] and tab.count(css(".help")) == 0
  expect tab.stored(:local, "best") is none
}

test "the recap, the rack, the dealer, the ledger and the honors all give a carpet's net credit" {
  set_time_limit(120s)
  tab = open_shop(known_season(week: 9, turn: 3))
  unroll(tab, ["Showpiece", "Nice"])
  expect tab.texts(css(".reckoning dd")) == ["100", "+0", "+50", "−8", "142"]
  ask(tab, 142)
  expect tab.texts(css(".credit"))
    == ["✦ Showpiece earned 42 of the price, by making it feel gentle."]
  expect tab.texts(css(".earned")) == ["✦ earned 42"]

  for button in ["Visit the workshops", "Sell Showpiece to the dealer for 245"] {
    tab.click(button)
  }

  expect tab.texts(css(".stockroom .earned")) == ["✦ earned 42"]
  expect tab.is_visible("It cost 350, and has earned 42 by being shown.")
  for button in ["Keep it", "Ledger"] { tab.click(button) }
  expect tab.texts(css(".lines tbody td")).filter(cell => cell.starts_with("✦")) == ["✦ 42"]

  for button in ["Close", "Open for week 10"] { tab.click(button) }
  for onward in ["Next visitor", "Next visitor", "Close the books"] { see_out(tab, onward: onward) }

  expect tab.is_visible("Bought for 350, and earned 42 by being shown.")
}

// Shows the dearest carpet and one more, and takes the price that the page calls sure.
fn make_a_sure_sale(tab: BrowserTab) {
  for place in 1..=2 { tab.click(css(".rack li:nth-child({place}) button")) }
  price = tab.value("Your price").to_int() else panic("no price was suggested")
  before = cash_in(tab)
  is_delighted = tab.count(css(".reckoning .lit")) >= 3 and tab.is_visible("Would please.")
  tab.click("Ask")

  // A tip falls short of a tenth only by emptying the purse.
  (tip, usual) = (cash_in(tab) - before - price, if is_delighted { price / 10 } else { 0 })
  expect tip == usual or (0 <= tip < usual and tab.texts(css(".purse")) == ["0 dinars left"])
  tab.click(css(".recap .primary"))
}

test "a whole season can be played, and every sure sale goes through" {
  set_time_limit(180s)
  tab = open_tab("/")
  for week in 1..=10 {
    for _ in 0..3 { make_a_sure_sale(tab) }
    if week == 10 { break }
    for (workshop, place) in [("camp", 1), ("camp", 2), ("family", 1), ("family", 2)] {
      offer = css(`[data-workshop="` + workshop + `"] li:nth-child(` + "{place}) .buy")
      if tab.is_enabled(offer) { tab.click(offer) }
    }

    tab.click("Open for week {week + 1}")
  }

  expect tab.has_text(css(".result"), "sold visitors 30 carpets")
  expect Set.of(tab.texts(css(".homes h3"))).size == 30
}

test "no screen is wider than a phone" {
  set_time_limit(120s)
  tab = open_shop(known_season(week: 9, turn: 3))
  tab.resize(360, 740)
  for button in [
    "Unroll Showpiece",
    "Unroll Nice",
    "Invite back",
    "Visit the workshops",
    "Ledger",
  ] {
    tab.click(button)
    expect not tab.overflows_horizontally(css("html"))
  }
}

test "random clicks, keys and reloads break nothing" {
  set_time_limit(120s)
  for tab in [open_shop(), open_workshops()] {
    tab.run_random_steps(60)
    expect cash_in(tab) >= 0
  }
}
