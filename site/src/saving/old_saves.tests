// Real saves that earlier versions of the page wrote. Each still has to open as it did.
import json
import test_tabs { css, wait }
import ../fixture { ledger_row, open_with_save, see_out }
import ../rules/game { Game }
import ../rules/seasons { played }

with test_tabs

// From before a save's register was checked. It has a guest, two sales, a loom, a purchase and a
// commission.
const busy_weekend: Str = embed "old_saves/busy_weekend.json"

test "a season that an earlier version saved is read whole, and can be played on" {
  var game = json.try_decode<Game>(busy_weekend) else panic("the save was refused")
  var saved = json.encode(game)
  for newer_field in [`,"spent":0`, `,"is_spent_out":false`, `,"regulars":[]`, `,"tip":0`] {
    saved = saved.replace(newer_field, "")
  }

  expect saved == busy_weekend.trim()
  game.play(:open_shop)
  expect game.week == 2 and game.visit.is_returning()
}

test "that season goes on with the visitors and offers that it would have had then" {
  var game = json.try_decode<Game>(busy_weekend) else panic("the save was refused")
  var visitors = List<(Int, Int)>()
  for _ in 0..2 {
    game.play(:open_shop)
    for _ in 0..3 {
      visitors.push((game.visit.visitor.person, game.visit.visitor.budget))
      game = played(game, [:say_goodbye, :carry_on])
    }
  }

  expect visitors == [(8, 340), (12, 433), (13, 245), (14, 278), (15, 346), (16, 290)]
  offers = game.partners.flat_map(partner => partner.offers)
  expect offers.map(it => "{it.name}: {it.design.pattern.name}, {it.design.weave.name}, {it.tag}")
    == [
      "Wandering Tulip: stripes, rustic, 40",
      "Sleeping Bridge: stripes, sturdy, 180",
      "River Thunder: octagons, rustic, 40",
      "Lucky Cypress: garden, fine, 350",
      "Evening Letter: tree, fine, 140",
      "Salt Peacock: medallion, fine, 595",
      "Patient Well: trellis, fine, 140",
    ]
}

// From when Salt Quince was credited with 67 of a sale that it spoiled. That sale would have
// pleased Tariq, but there was no customer book yet.
const spoiled_sale: Str = embed "old_saves/spoiled_sale.json"

test "a saved season keeps its cash, and shows its credits as they were recorded" {
  tab = open_with_save(spoiled_sale)
  expect tab.texts(css(".cash")) == ["1,100 dinars"]
  expect tab.texts(css(".earned")) == ["✦ earned 67"]
  expect tab.texts(css(".credit"))
    == ["✦ Salt Quince earned 67 of the price, by making it feel gentle."]
  for button in ["Next visitor", "Ledger"] { tab.click(button) }
  expect ledger_row(tab, "Salt Quince") == ["Salt Quince", "350", "", "", "", "✦ 67", "On the rack"]
}

test "an old save's recap still tells all, and puts nobody in the book" {
  tab = open_with_save(spoiled_sale)
  expect tab.texts(css(".book-news, .limit")) == ["They'd have gone to 125."]
  expect tab.is_visible("All along, Tariq had 174 dinars, and loved")
}

// From before there were regulars. The last visitor paid 150 of their 224 dinars for a
// carpet that got two hearts and is tagged 180.
const pleased_weekend: Str = embed "old_saves/pleased_weekend.json"

test "a season from before there were regulars opens with the same offers, guest and strangers" {
  tab = open_with_save(pleased_weekend)
  wait(1s)
  expect tab.count(css(".toast")) == 0 and tab.texts(css(".cash")) == ["386 dinars"]
  expect tab.texts(css(".workshop .tag")) == ["40", "72", "306", "306", "140", "1,190"]
  expect tab.count(css(".regular")) == 0 and tab.is_visible("0 regulars")
  expect tab.texts(css(".guest h2")) == ["Nino the baker is coming back. Your notes:"]

  tab.click("Open for week 2")
  for visitor in ["Nino the baker", "Maryam the baker", "Anton the ferry captain"] {
    expect tab.texts(css(".speaker")) == [visitor] and tab.is_enabled("Unroll Distant Tulip")
    see_out(tab)
  }

  expect tab.texts(css(".workshop .tag")) == ["170", "306", "595", "117", "595", "280"]
}

// Kaveh paid 217 for the fine mat, in a version that had no tips.
const untipped_sale: Str = embed "old_saves/untipped_sale.json"

test "a sale that was saved before there were tips doesn't get one" {
  tab = open_with_save(untipped_sale)
  wait(1s)
  expect tab.count(css(".toast")) == 0 and tab.texts(css(".cash")) == ["1,005 dinars"]
  expect tab.is_visible("Sold for 217") and not tab.screen().contains("tip")
  tab.click("Visit the workshops")
  expect tab.texts(css(".cash, .regular :is(.purse, .purchases li)"))
    == ["1,005 dinars", "223–723 dinars left", "Bought Fine Mat for 217, week 1"]
}

// From when a four-heart carpet could get a complaint.
const grudged_dream: Str = embed "old_saves/grudged_dream.json"

test "a saved season in which a dream got a complaint opens as it was" {
  tab = open_with_save(grudged_dream)
  expect tab.texts(css(".cash")) == ["596 dinars"]
  expect tab.texts(css(".bubble p")) == ["That's the one I've dreamed of! I wasn't after red."]
}
