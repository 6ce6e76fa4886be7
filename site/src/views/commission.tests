import test_tabs { BrowserTab, css, open_tab }
import ../fixture {
  design_at, open_shop, open_with_dilara_in_book, open_workshops, see_out, unroll,
}
import ../rules/carpet { Pattern, Weave }
import ../rules/game { Move, arranged }
import ../rules/samples { no_hearts, parvin, sample }
import ../rules/seasons { known_season, played }
import ../rules/taste { Taste }
import ../rules/visitor { Visitor }
import ../rules/workshops { Workshop }

with test_tabs

test "a commission delivers the very carpet that was drawn, once a week" {
  tab = open_workshops()
  design_at(tab, "family", ["Field: Green", "Pattern: Tree", "Size: Grand", "Knots: Fine"])
  expect tab.texts(css(".cartoon .tag")) == ["595"]
  drawn = tab.attribute(css(".cartoon .pile g path:first-child"), "d")
  tab.click("Order it for 476")
  expect tab.texts(css(".cash")) == ["224 dinars"] and tab.is_disabled("Commission delivered")
  delivered = ".stockroom li:nth-child(2)"
  expect tab.texts(css("{delivered} .feature")) == ["Green", "Indigo", "Tree", "Grand", "Fine"]
  expect drawn is not none
    and tab.attribute(css("{delivered} .pile g path:first-child"), "d") == drawn
}

test "choosing the border's dye for the field swaps the two" {
  tab = open_workshops()
  design_at(tab, "camp", ["Field: Indigo"])
  expect tab.texts(css(`.choice [aria-pressed="true"]`))[..2] == ["Indigo", "Red"]
  tab.click("Border: Indigo")
  expect tab.texts(css(`.choice [aria-pressed="true"]`))[..2] == ["Red", "Indigo"]
}

test "a commission that's too dear says so, and one that's abandoned costs nothing" {
  tab = open_workshops()
  design_at(tab, "atelier", ["Size: Grand", "Knots: Silk"])
  expect tab.is_disabled("Order it for 952") and tab.is_visible("You have only 700 dinars.")
  tab.press("escape")
  expect tab.count(css(".commission")) == 0 and tab.texts(css(".cash")) == ["700 dinars"]
}

test "an open commission follows what another tab does to its price" {
  tab = open_workshops()
  design_at(tab, "camp", [])
  expect tab.is_enabled("Order it for 80")
  open_tab("/").click("Fund a loom for 60")
  name = tab.texts(css(".cartoon i"))[0]
  tab.click("Order it for 69")
  expect tab.texts(css(".cash")) == ["571 dinars"] and tab.texts(css(".stockroom h3")).has(name)
}

test "a commission can't be ordered once another tab has placed that week's" {
  tab = open_workshops()
  design_at(tab, "camp", [])
  other = open_tab("/")
  design_at(other, "camp", [])
  other.click("Order it for 80")
  expect tab.is_disabled("Order it for 80")
  expect tab.texts(css(".obstacle")) == ["They've woven your commission for this week."]
}

test "a design is measured against the notes on the visitor who's coming back" {
  tab = open_shop(known_season(turn: 3))
  unroll(tab, ["Dream", "Doormat"])
  tab.click("Invite back")
  tab.click("Visit the workshops")
  design_at(tab, "family", ["Size: Mat"])
  expect tab.texts(css(".cartoon .guest-forecast")) == ["♥ 3 from Parvin"]
  expect tab.texts(css(".at-home")) == ["Worth 111 at home"]
  expect tab.texts(css(".choice .loved")) == ["Indigo", "Indigo", "Garden", "Rug", "Sturdy"]
}

test "a guest's dream is woven in knots that its workshop has no ready-made carpets in" {
  taste = Taste { dye: :indigo, pattern: :garden, size: :mat, weave: :rustic }
  shirin = Visitor { ..parvin, person: 16, taste }
  tab = open_shop(arranged(shirin, [sample(1, no_hearts, 40)], turn: 3))
  for button in ["Unroll Sample 1", "Invite back", "Visit the workshops"] { tab.click(button) }

  design_at(tab, "family", ["Field: Indigo", "Border: Red", "Size: Mat", "Knots: Rustic"])
  expect tab.texts(css(".cartoon .tag")) == ["40"]
  dream = tab.texts(css(".cartoon i"))[0]
  for button in ["Order it for 32", "Open for week 2", "Unroll {dream}"] { tab.click(button) }
  expect tab.texts(css(".speaker")) == ["Shirin the teacher"]
  expect tab.name_of(css(".speech .hearts")) == "4 of 4 hearts"
  expect tab.texts(css(".reckoning dd")) == ["40", "+48", "88"]
}

test "any pattern can be ordered in any weave, and arrives as it was drawn, at the price shown" {
  set_time_limit(120s)
  (pattern, weave) = (each(Pattern.all), each(Weave.all))
  workshop = Workshop.all[Int(pattern) / 2]
  cost = [80, 144, 280, 560][Int(weave)]

  tab = open_workshops()
  design_at(tab, workshop.name, ["Pattern: {pattern.label}", "Knots: {weave.label}"])
  serial = tab.attribute(css(".cartoon .pile"), "data-serial") else panic("nothing was drawn")
  drawn = tab.attribute(css(".cartoon .pile g path:first-child"), "d")
  tab.click("Order it for {cost}")

  delivered = `.stockroom li:has([data-serial="` + serial + `"])`
  expect tab.texts(css(".cash b")) == ["{700 - cost}"]
  expect tab.texts(css("{delivered} .feature"))
    == ["Red", "Indigo", pattern.label, "Rug", weave.label]
  expect drawn is not none
    and tab.attribute(css("{delivered} .pile g path:first-child"), "d") == drawn
}

// The end of the first week, with this much cash, and then these moves.
fn open_workshops_with(cash: Int, moves: [Move] = []) -> BrowserTab {
  season = arranged(parvin, [sample(1, no_hearts, 2 * (1400 - cash))], turn: 3)
  open_shop(played(season, [Move.say_goodbye, :carry_on][..] + moves))
}

test "a silk runner from the camp takes the last dinar, and can't be had for one less" {
  cash = each(363, 364)
  tab = open_workshops_with(cash)
  design_at(tab, "camp", ["Size: Runner", "Knots: Silk"])
  expect tab.texts(css(".cartoon .tag")) == ["455"]
  expect tab.is_enabled("Order it for 364") == (cash == 364)
  if cash < 364 { return }

  name = tab.texts(css(".cartoon i"))[0]
  for button in ["Order it for 364", "Ledger"] { tab.click(button) }
  expect tab.texts(css(".cash")) == ["0 dinars"]
  cells = tab.texts(css(".lines tbody td"))
  expect cells.find(name) is some(at) and cells[at + 1] == "364"
}

test "a sturdy commission from the atelier's three looms is no masterpiece, and is the week's only one" {
  tab = open_workshops_with(1000, [:add_loom(:atelier), :add_loom(:atelier)])
  design_at(tab, "atelier", ["Pattern: Medallion", "Size: Grand", "Knots: Sturdy"])
  expect tab.texts(css(".cartoon .tag")) == ["306"]
  tab.click("Order it for 177")
  expect tab.texts(css(".cash")) == ["73 dinars"] and tab.is_disabled("Commission delivered")
  expect tab.texts(css(".stockroom .tag")) == ["800", "306"]
  expect (tab.count(css(".workshop .masterpiece")), tab.count(css(".stockroom .masterpiece")))
    == (1, 0)
}

test "a fine commission from the camp changes neither its ready-made carpets nor its patterns" {
  tab = open_workshops_with(700, [:add_loom(:camp)])
  design_at(tab, "camp", ["Pattern: Octagons", "Knots: Fine"])
  expect tab.texts(css(".cartoon .tag")) == ["350"]
  tab.click("Order it for 241")
  expect tab.texts(css(".cash")) == ["399 dinars"]

  offered = css(`[data-workshop="camp"] li .feature:last-of-type`)
  this_week = tab.texts(offered)
  tab.click("Open for week 2")
  for onward in ["Next visitor", "Next visitor", "Visit the workshops"] {
    see_out(tab, onward: onward)
  }

  expect (this_week + tab.texts(offered)).count(weave => weave is "Rustic" | "Sturdy") == 6
  design_at(tab, "camp", [])
  expect tab.texts(css(`[aria-label="Pattern"] button`)) == ["Stripes", "Octagons"]
}

test "a design is forecast for the regular who's written to, with its worth at home as a range" {
  tab = open_with_dilara_in_book()
  design_at(tab, "family", [])
  expect tab.count(css(".guest-forecast, .at-home, .choice .loved")) == 0
  for button in ["Cancel", "Write to Dilara"] { tab.click(button) }
  expect tab.texts(css(".stockroom .guest-forecast"))
    == ["♥ 1 from Dilara", "♥ 3–4 from Dilara", "♥ 2–3 from Dilara", "♥ 2–3 from Dilara"]
  expect tab.count(css(".workshop .guest-forecast")) == 6

  // The notes don't yet give her size.
  design_at(tab, "family", ["Field: Ivory", "Border: Red", "Size: Mat", "Knots: Silk"])
  expect tab.texts(css(".cartoon .tag, .outlook > span"))
    == ["280", "♥ 3–4 from Dilara", "Worth 434–616 at home"]
  expect tab.texts(css(".choice .loved")) == ["Garden", "Silk"]

  open_tab("/").click("Cancel the letter")
  expect tab.count(css(".guest-forecast, .at-home, .choice .loved")) == 0
}
