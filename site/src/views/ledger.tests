import test_tabs { css, role }
import ../fixture { ask, ledger_row, open_shop, unroll }
import ../rules/seasons { garden_season, known_season }

with test_tabs

test "the ledger has each carpet's cost, price and fate, and its account adds up" {
  tab = open_shop(known_season(turn: 3))
  unroll(tab, ["Showpiece", "Doormat", "Nice"])
  ask(tab, 150)
  for button in [
    "Visit the workshops",
    "Fund a loom for 60",
    "Sell Plum to the dealer for 28",
    "Sell it",
    "Ledger",
  ] {
    tab.click(button)
  }

  expect tab.texts(css(".account dd"))
    == ["1,400", "−700", "+178", "+0", "−60", "818", "+610", "1,428"]
  expect ledger_row(tab, "Nice")
    == ["Nice", "50", "150", "+100", "", "", "Parvin the teacher, week 1"]
  expect ledger_row(tab, "Plum") == ["Plum", "40", "28", "−12", "", "", "The dealer, week 1"]
  expect ledger_row(tab, "Showpiece") == ["Showpiece", "350", "", "", "", "✦ 42", "On the rack"]
}

test "the ledger has a tip beside its sale, and counts it apart from the prices" {
  tab = open_shop(garden_season())
  for button in ["Unroll Fine Mat", "Fill in 217", "Ask", "Ledger"] { tab.click(button) }
  expect ledger_row(tab, "Fine Mat")
    == ["Fine Mat", "84", "217", "+133", "21", "", "Kaveh the doctor, week 1"]
  expect tab.texts(css(".lines th"))[4] == "Tip" and tab.texts(css(".account dt"))[3] == "Tips"
  expect tab.texts(css(".account dd"))
    == ["1,400", "−804", "+217", "+21", "+0", "834", "+720", "1,554"]
}

test "a press on a heading sorts the lines by its figures, and a second turns them round" {
  tab = open_shop(garden_season())
  unroll(tab, ["Fine Mat"])
  ask(tab, 217)
  tab.click("Ledger")
  rising: List<Text> = ["24", "84", "108", "168", "420"]
  for costs in [rising, rising.reversed()] {
    tab.click(role(:button, "Cost"))
    expect tab.texts(css(`.lines td[data-label="Cost"]`)) == costs
  }
}

test "a look at the ledger leaves a half-named price as it was" {
  tab = open_shop()
  unroll(tab, ["Nice"])
  tab.type("Your price", "97")
  tab.click("Ledger")
  tab.click("Close")
  expect tab.value("Your price") == "97"
}

// The tests' browser hides its scroll bars, so this leaves room for the widest usual one.
test "at 1366 by 768 the ledger's columns fit beside an upright scroll bar" {
  tab = open_shop()
  tab.resize(1366, 768)
  tab.click("Ledger")
  columns_width = 16.0 * columns.sum(column => column.width)
  expect tab.bounding_box(css(".lines table")).width >= columns_width + 17.0
  expect not tab.overflows_horizontally(css(".lines"))
  for place, heading in tab.bounding_boxes(css(".lines th")) {
    expect heading.width >= 16.0 * columns[place].width
  }
}
