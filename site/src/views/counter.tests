import test_tabs { css, wait }
import ../fixture { ask, open_shop, unroll }
import ../rules/carpet { Design }
import ../rules/game { arranged }
import ../rules/samples {
  dilara, hamid, no_hearts, parvin, quiet_almond, salt_quince, sample, tariq,
}
import ../rules/seasons { garden_season, known_season }
import ../rules/visitor { Visitor }

with test_tabs

test "the reckoning names each earlier carpet's effect, and adds up" {
  tab = open_shop()
  unroll(tab, ["Showpiece", "Doormat", "Nice"])
  expect tab.texts(css(".reckoning dt i")) == ["Showpiece", "Doormat"]
  expect tab.texts(css(".reckoning dd")) == ["100", "+0", "+50", "+8", "158"]
  expect tab.has_text(css(".reckoning"), "Looks finer after Doormat")
  tab.click("Go back to Doormat")
  expect tab.texts(css(".reckoning dd")) == ["40", "−30", "+5", "−1", "14"]
  expect tab.has_text(css(".reckoning"), "Looks coarser after Showpiece")
  expect tab.attribute(css(".on-top .pile"), "data-serial") == "7"
  expect tab.texts(css(".floor .worth")) == ["≈175", "≈14", "≈158"]
}

test "a loved showpiece spoils what follows" {
  tab = open_shop()
  unroll(tab, ["Dream", "Nice"])
  expect tab.texts(css(".reckoning dt"))[2..]
    == ["Feels gentle after Dream", "Same knots as Dream", "Spoiled by Dream", "Seems worth about"]
  expect tab.texts(css(".reckoning dd")) == ["100", "+0", "+50", "−2", "−80", "68"]
}

test "a line that rounds to no dinars is still shown, and changes nothing" {
  var visitor = parvin
  visitor.taste.size = :mat
  mat = sample(1, Design { ..no_hearts, border: :plum, pattern: :garden }, 40)
  runner = sample(2, Design { ..no_hearts, border: :plum, size: :runner }, 65)
  tab = open_shop(arranged(visitor, [mat, runner]))
  unroll(tab, ["Sample 1", "Sample 2"])
  expect tab.texts(css(".reckoning dt"))[2] == "Same knots as Sample 1"
  expect tab.texts(css(".reckoning dd")) == ["65", "−49", "+0", "16"]
}

test "the price starts at a sure one, and its prospects follow what's typed or slid" {
  tab = open_shop()
  unroll(tab, ["Nice"])
  expect tab.value("Your price") == "85"
  expect tab.texts(css(".prospects > span"))
    == ["A sure sale. Their limit is 85–115.", "It cost 50, so you'd gain 35."]
  tab.type("Slide the price", "115")
  expect tab.value("Your price") == "115" and tab.texts(css(".odds b")) == ["A gamble."]
  tab.type("Your price", "116")
  expect tab.texts(css(".odds b")) == ["Hopeless."] and tab.is_disabled("Ask")
  tab.type("Your price", "20")
  expect tab.texts(css(".margin")) == ["It cost 50, so you'd lose 30."]
}

test "a price that isn't a whole number of dinars can't be asked" {
  tab = open_shop()
  unroll(tab, ["Nice"])
  wait(1s)
  for typed in ["", "0", "-5", "9.5", "lots", "99999999999999999999"] {
    tab.type("Your price", typed)
    tab.press("enter")
    expect tab.is_disabled("Ask") and tab.is_visible("3 tries left")
  }
}

test "a sale pays the price, empties a place on the rack and credits the helpers" {
  tab = open_shop()
  unroll(tab, ["Showpiece", "Doormat", "Nice"])
  ask(tab, 150)
  expect tab.texts(css(".cash")) == ["850 dinars"] and not tab.is_visible("Unroll Nice")
  expect tab.texts(css(".recap h2, .recap p"))[..7] == [
    "Sold for 150",
    "Nice cost 50, so you gain 100.",
    "They'd have gone to 158.",
    "✦ Showpiece earned 42 of the price, by making it feel gentle.",
    "✦ Doormat earned 8 of the price, by making the knots look finer.",
    "Parvin won't join your customer book, since the price was above the carpet's worth at home.",
    "All along, Parvin had 300 dinars, and loved",
  ]
  expect tab.texts(css(".loves .feature")) == ["Indigo", "Garden", "Rug", "Sturdy"]
  expect tab.texts(css(".earned")) == ["✦ earned 42", "✦ earned 8"]
  tab.click("Next visitor")
  expect tab.is_visible("Week 1 of 10 · Visitor 2 of 3") and tab.count(css(".floor button")) == 0
}

test "a showpiece isn't credited for a sale that it spoiled" {
  tab = open_shop(arranged(tariq, [salt_quince, quiet_almond]))
  unroll(tab, ["Salt Quince", "Quiet Almond"])
  expect tab.texts(css(".reckoning dd")) == ["140", "+0", "+70", "−5", "−84", "121"]
  ask(tab, 120)
  expect tab.is_visible("Sold for 120") and tab.texts(css(".cash")) == ["1,100 dinars"]
  expect tab.texts(css(".credit, .earned")) == []
}

test "going back to an earlier carpet sells that one, at a price of its own" {
  // In the last week the recap gives even a pleased buyer's limit.
  tab = open_shop(known_season(week: 10))
  unroll(tab, ["Nice", "Dream"])
  tab.type("Your price", "290")
  tab.click("Go back to Nice")
  expect tab.value("Your price") == "85"
  ask(tab, 100)
  expect tab.is_visible("You got the very last dinar.") and tab.is_visible("Unroll Dream")
}

test "refusals narrow the limit, and the third sends the visitor away" {
  tab = open_shop()
  unroll(tab, ["Dream"])
  ask(tab, 400)
  expect tab.texts(css(".bubble p")) == ["400? I simply don't have that much."]
  expect tab.texts(css(".odds")) == ["Hopeless. Their limit is 260–399."]
  ask(tab, 350)
  expect tab.is_visible("1 try left") and tab.texts(css(".purse")) == ["260–349 dinars"]
  ask(tab, 301)
  expect tab.is_visible("Parvin lost patience, and left") and tab.count(css(".refusal")) == 3
  expect tab.texts(css(".cash")) == ["700 dinars"] and tab.is_disabled("Unroll Nice")
}

test "asking twice, or reloading, neither costs nor wins back a try" {
  tab = open_shop()
  unroll(tab, ["Nice"])
  tab.type("Your price", "105")
  for _ in 0..2 {
    wait(1s)
    tab.press("enter")
  }

  tab.reload()
  expect tab.is_visible("2 tries left")
  expect tab.texts(css(".bubble p")) == ["105? I have it, but that's a little high. You're close."]
}

test "the slider changes color at the two ends of the visitor's limit" {
  tab = open_shop()
  unroll(tab, ["Nice"])
  expect (tab.attribute(css(".gauge"), "min"), tab.attribute(css(".gauge"), "max")) == ("78", "122")

  // 85 and 115 are 7 and 37 steps along its 44.
  style = tab.attribute(css(".gauge"), "style") else ""
  expect style.contains("--sure: 15%") and style.contains("--hopeless: 84%")
}

test "the counter says whether a price would please, and one press fills in the highest that would" {
  tab = open_shop(garden_season(dilara))
  unroll(tab, ["Silk Rug", "Garden Rug"])
  expect tab.texts(css(".total dd")) == ["256"] and tab.value("Your price") == "200"
  expect tab.texts(css(".pleasing p")) == ["Won't please. Worth 180 at home."]
  tab.click("Fill in 180")
  expect tab.value("Your price") == "180" and tab.is_visible("3 tries left")
  expect tab.texts(css(".pleasing p")) == ["Would please. Worth 180 at home."]
  tab.type("Your price", "181")
  expect tab.texts(css(".pleasing b")) == ["Won't please."]
  tab.type("Your price", "")
  expect tab.texts(css(".pleasing p")) == ["Worth 180 at home."]

  tab.click("Go back to Silk Rug")
  tab.type("Your price", "1")
  expect tab.texts(css(".pleasing")) == ["Won't please. That takes two hearts or more."]
}

test "a price that would please can still be refused" {
  tab = open_shop(garden_season(hamid))
  for button in ["Unroll Fine Mat", "Fill in 140"] { tab.click(button) }
  expect tab.texts(css(".pleasing b")) == ["Would please."]
  tab.click("Ask")
  expect tab.texts(css(".bubble p")) == ["140? I have it, but that's a little high. You're close."]
}

test "the counter tells of a tip only for a price that would delight, and bring a dinar or more" {
  tab = open_shop(garden_season())
  for button in ["Unroll Silk Rug", "Unroll Fine Mat", "Fill in 217"] { tab.click(button) }
  expect tab.texts(css(".total dd, .pleasing p"))
    == ["317", "Would please. Worth 217 at home. They'd tip 21."]
  tab.type("Your price", "10")
  expect tab.texts(css(".tip")) == ["They'd tip 1."]
  for price in ["218", "9", ""] {
    tab.type("Your price", price)
    expect not tab.screen().contains("tip")
  }

  for button in ["Unroll Garden Rug", "Fill in 180"] { tab.click(button) }
  expect tab.texts(css(".pleasing p")) == ["Would please. Worth 180 at home."]
}

test "the counter promises only the tip that the notes prove, whatever is in the purse" {
  tab = open_shop(garden_season(Visitor { ..dilara, budget: each(200, 230, 440) }))
  unroll(tab, ["Fine Mat"])

  // Any teacher has 200, which covers 182 and its tip.
  for (price, said) in [(182, "18"), (183, "up to 18"), (217, "up to 21")] {
    tab.type("Your price", "{price}")
    expect tab.texts(css(".tip")) == ["They'd tip {said}."]
  }
}

test "the counter's tip is no more than the notes leave room for" {
  tab = open_shop(garden_season(Visitor { ..dilara, budget: 205 }))
  unroll(tab, ["Fine Mat"])
  ask(tab, 211)
  tab.type("Your price", "200")
  expect tab.texts(css(".purse, .tip")) == ["They'd tip up to 10.", "200–210 dinars"]
  tab.type("Your price", "210")
  expect tab.texts(css(".pleasing p")) == ["Would please. Worth 217 at home."]
}
