import test_tabs { css }
import ../fixture { ask, open_shop, unroll }
import ../rules/game { arranged }
import ../rules/samples { dilara, four_hearts, kaveh, parvin, sample, two_hearts }
import ../rules/seasons { garden_season }
import ../rules/visitor { Visitor }

with test_tabs

test "the notebook crosses out and marks what the reactions prove" {
  tab = open_shop()
  expect tab.count(css(".notebook .feature")) == 20 and tab.count(css(".ruled-out")) == 0
  unroll(tab, ["Showpiece"])
  expect tab.texts(css(".notebook .ruled-out")) == ["Red", "Ivory", "Stripes", "Mat", "Silk"]
  expect tab.count(css(".loved")) == 0
  unroll(tab, ["Dream"])
  expect tab.texts(css(".notebook .loved")) == ["Indigo", "Garden", "Rug", "Sturdy"]
  expect tab.texts(css(".rack li:nth-child(4) .loved")) == ["Indigo", "Sturdy"]
  expect tab.texts(css(".heard b")) == ["Showpiece", "Dream"]
  expect tab.count(css(".heard li:last-child .lit")) == 4
}

test "a tag that the visitor could manage narrows the purse" {
  tab = open_shop()
  expect tab.texts(css(".purse")) == ["200–440 dinars"]
  unroll(tab, ["Dream"])
  expect tab.texts(css(".purse")) == ["260–440 dinars"]
  expect (tab.attribute(css(".bar span"), "style") else "").contains("left: 25%")
}

test "the rack forecasts each carpet's hearts, and what the order would do to it" {
  tab = open_shop()
  unroll(tab, ["Showpiece"])
  expect tab.texts(css(".rack .outlook"))[..4]
    == ["On the floor", "♥ 0–4 · +42% if next", "♥ 0–1 · +42% if next", "♥ 0–2 · +42% if next"]
  expect tab.texts(css(".rack .outlook")).last() == "♥ 0–1 · +38% if next"
  unroll(tab, ["Dream"])
  expect tab.texts(css(".rack .outlook"))[3] == "♥ 2 · −32% if next"
}

test "the forecast gives a range when a carpet may or may not be spoiled" {
  tab = open_shop(arranged(parvin, [sample(1, two_hearts, 200), sample(2, four_hearts, 100)]))
  unroll(tab, ["Sample 1"])
  expect tab.texts(css(".forecast")) == ["♥ 1–4 · −12 to +48% if next"]
}

test "after a sale the notebook gives what's left, on a bar that starts at nothing" {
  tab = open_shop(garden_season(dilara))
  unroll(tab, ["Silk Rug", "Garden Rug"])
  ask(tab, 180)
  expect tab.texts(css(".purse")) == ["20–260 dinars left"]
  style = tab.attribute(css(".bar span"), "style") else ""
  expect style.contains("left: 4%") and style.contains("right: 40%")
}

test "a refusal and a tip can leave the notebook sure of a single dinar" {
  tab = open_shop(garden_season(Visitor { ..kaveh, calling: :teacher, budget: 239 }))
  unroll(tab, ["Fine Mat"])
  ask(tab, 240)
  expect tab.texts(css(".bubble p")) == ["240? I simply don't have that much."]
  ask(tab, 217)
  expect tab.texts(css(".tip, .book-news, .purse")) == [
    "Kaveh was delighted, and added a tip of 21.",
    "Kaveh joins your customer book, pleased and with money left.",
    "1 dinar left",
  ]
}
