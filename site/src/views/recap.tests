import test_tabs { BrowserTab, css }
import ../fixture { ask, ledger_row, open_shop, unroll }
import ../rules/samples { dilara, hamid }
import ../rules/seasons { garden_season }
import ../rules/visitor { Visitor }

with test_tabs

fn recap_of(tab: BrowserTab) -> List<Text> {
  tab.texts(css(".recap h2, .recap p:not(.loves), .loves .feature"))
}

test "a pleased buyer joins the book, and the recap keeps their taste, purse and limit secret" {
  tab = open_shop(garden_season(dilara))
  unroll(tab, ["Silk Rug", "Garden Rug"])
  for button in ["Fill in 180", "Ask"] { tab.click(button) }
  expect recap_of(tab) == [
    "Sold for 180",
    "Garden Rug cost 108, so you gain 72.",
    "Dilara joins your customer book, pleased and with money left.",
    "You keep your notes, and can write to them at any weekend.",
  ]
}

test "one dinar more is paid and credited, but the buyer doesn't join, and the recap tells all" {
  tab = open_shop(garden_season(dilara))
  unroll(tab, ["Silk Rug", "Garden Rug"])
  ask(tab, 181)
  expect recap_of(tab) == [
    "Sold for 181",
    "Garden Rug cost 108, so you gain 73.",
    "They'd have gone to 256.",
    "✦ Silk Rug earned 1 of the price, by making it feel gentle.",
    "Dilara won't join your customer book, since the price was above the carpet's worth at home.",
    "All along, Dilara had 437 dinars, and loved",
    "Ivory",
    "Garden",
    "Mat",
    "Silk",
  ]
}

test "a carpet with one heart doesn't please, even for a dinar" {
  tab = open_shop(garden_season(dilara))
  unroll(tab, ["Silk Rug"])
  ask(tab, 1)
  expect tab.texts(css(".book-news"))
    == ["Dilara won't join your customer book, since the carpet got fewer than two hearts."]
}

test "a buyer who's pleased at their very limit joins, and isn't said to have reached it" {
  tab = open_shop(garden_season(hamid))
  unroll(tab, ["Fine Mat"])
  for price in [140, 126] { ask(tab, price) }
  expect tab.texts(css(".book-news, .limit"))
    == ["Hamid joins your customer book, pleased and with money left."]
  expect tab.texts(css(".purse")) == ["74–314 dinars left"]
}

test "a pleased buyer needs a dinar left to join, after any tip" {
  budget = each(217, 218, 238, 239)
  tab = open_shop(garden_season(Visitor { ..dilara, budget }))
  unroll(tab, ["Fine Mat"])
  for button in ["Fill in 217", "Ask"] { tab.click(button) }
  expect tab.texts(css(".book-news, .purse"))
    == if budget < 239 {
      [
        "Dilara won't join your customer book, since they have nothing left to spend.",
        "0 dinars left",
      ]
    } else {
      ["Dilara joins your customer book, pleased and with money left.", "1–202 dinars left"]
    }
}

test "a pleased buyer in week 10 has their secrets told" {
  tab = open_shop(garden_season(dilara, week: 10))
  unroll(tab, ["Silk Rug", "Garden Rug"])
  ask(tab, 180)
  expect recap_of(tab)[2..] == [
    "They'd have gone to 256.",
    "Dilara won't join your customer book, since the season is ending.",
    "All along, Dilara had 437 dinars, and loved",
    "Ivory",
    "Garden",
    "Mat",
    "Silk",
  ]
}

test "the book isn't mentioned for a stranger who buys nothing" {
  tab = open_shop(garden_season(dilara))
  for button in ["Unroll Garden Rug", "Say goodbye"] { tab.click(button) }
  expect recap_of(tab)[..2]
    == ["Dilara left empty-handed", "All along, Dilara had 437 dinars, and loved"]
}

test "a tip comes with a kind word, the recap gives it beside the price, and a reload changes nothing" {
  tab = open_shop(garden_season())
  for button in ["Unroll Fine Mat", "Fill in 217"] { tab.click(button) }
  expect tab.texts(css(".cash, .tip")) == ["596 dinars", "They'd tip 21."]
  tab.click("Ask")
  if each(false, true) { tab.reload() }
  expect tab.texts(css(".bubble p")) == ["217? Done! And this is for you. You've made my day."]
  expect recap_of(tab) == [
    "Sold for 217",
    "Fine Mat cost 84, so you gain 133.",
    "Kaveh was delighted, and added a tip of 21.",
    "Kaveh joins your customer book, pleased and with money left.",
    "You keep your notes, and can write to them at any weekend.",
  ]
  expect tab.texts(css(".cash, .purse")) == ["834 dinars", "202–702 dinars left"]
}

test "a tip of nothing goes unmentioned" {
  (carpet, price, tip) = each(("Garden Rug", 180, 0), ("Fine Mat", 10, 1), ("Fine Mat", 9, 0))
  tab = open_shop(garden_season())
  unroll(tab, [carpet])
  ask(tab, price)
  expect tab.has_text(css(".book-news"), "Kaveh joins")
  expect tab.texts(css(".cash")) == ["{596 + price + tip} dinars"]
  if tip > 0 {
    expect tab.texts(css(".tip")) == ["Kaveh was delighted, and added a tip of 1."]
  } else {
    expect not tab.screen().contains("tip")
    expect tab.texts(css(".bubble p")) == ["{price}? Done! I know just where it will go."]
  }
}

test "a tip that empties the purse is said to, and keeps the buyer out of the book" {
  tab = open_shop(garden_season(Visitor { ..dilara, budget: 230 }))
  for button in ["Unroll Silk Rug", "Unroll Fine Mat", "Fill in 217", "Ask"] { tab.click(button) }
  expect recap_of(tab)[2..6] == [
    "Dilara was delighted, and added a tip of 13, which was all that they had left.",
    "They'd have gone to 230.",
    "Dilara won't join your customer book, since they have nothing left to spend.",
    "All along, Dilara had 230 dinars, and loved",
  ]
  expect tab.texts(css(".cash, .purse")) == ["826 dinars", "0 dinars left"]
}

test "the season's last buyer tips, and the final fortune counts it" {
  tab = open_shop(garden_season(week: 10, turn: 3))
  for button in ["Unroll Fine Mat", "Fill in 217", "Ask"] { tab.click(button) }
  expect recap_of(tab)[2..5] == [
    "Kaveh was delighted, and added a tip of 21.",
    "They'd have gone no higher on the price.",
    "Kaveh won't join your customer book, since the season is ending.",
  ]
  tab.click("Close the books")
  expect tab.texts(css(".result b, .homes .price")) == ["1,554", "Sold for 217"]
}

test "a sale at cost breaks even on the counter, in the recap and in the ledger, whatever the tip" {
  tab = open_shop(garden_season())
  unroll(tab, ["Fine Mat"])
  tab.type("Your price", "84")
  expect tab.texts(css(".margin")) == ["It cost 84, so you'd break even."]
  tab.click("Ask")
  expect tab.texts(css(".cash, .profit, .tip")) == [
    "688 dinars",
    "Fine Mat cost 84, so you break even.",
    "Kaveh was delighted, and added a tip of 8.",
  ]

  tab.click("Ledger")
  expect ledger_row(tab, "Fine Mat")[..5] == ["Fine Mat", "84", "84", "+0", "8"]
  expect tab.texts(css(".account dd")).last() == "1,408"
}
