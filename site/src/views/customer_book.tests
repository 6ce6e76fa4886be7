import test_tabs { BrowserTab, css, open_tab }
import ../fixture {
  ask, design_at, open_shop, open_with_dilara_in_book, open_workshops, say_goodbye, see_out, unroll,
}
import ../rules/samples { parvin }
import ../rules/seasons { garden_season, with_a_full_book, with_two_regulars }
import ../rules/visitor { Visitor }

with test_tabs

fn page_of(tab: BrowserTab) -> List<Text> {
  tab.texts(css(".regular :is(h3, .feature, .purse, .purchases li)"))
}

test "the book has each regular's face, the notes on them and what they've bought" {
  tab = open_with_dilara_in_book()
  expect tab.count(css(".regular .portrait")) == 1 and tab.is_visible("1 regular")
  expect page_of(tab) == [
    "Dilara the teacher",
    "Red",
    "Ivory",
    "Garden",
    "Mat",
    "Runner",
    "Grand",
    "Silk",
    "20–260 dinars left",
    "Bought Garden Rug for 180, week 1",
  ]
  expect tab.attribute(css(".purchases .pile"), "data-serial") == "2"
}

test "an empty book says how to fill it" {
  expect open_workshops()
    .is_visible("A buyer who's pleased, and has money left, is written in here.")
}

test "a letter can be canceled in either place, and a double click doesn't take it back" {
  tab = open_with_dilara_in_book()
  tab.double_click("Write to Dilara")
  expect tab.texts(css(".letter p")) == ["Dilara will come fourth next week."]
  expect tab.texts(css(".cash")) == ["776 dinars"]
  open_tab("/").click(each("Cancel the letter", "Write to Dilara"))
  expect tab.attribute("Write to Dilara", "aria-pressed") == "false"
  tab.click("Open for week 2")
  expect tab.is_visible("Week 2 of 10 · Visitor 1 of 3")
}

// Writes to Dilara, and sees out the week's other three.
fn bring_dilara(tab: BrowserTab, week: Int) {
  for button in ["Write to Dilara", "Open for week {week}"] { tab.click(button) }
  for turn in 1..=3 {
    expect tab.is_visible("Week {week} of 10 · Visitor {turn} of 4")
    see_out(tab)
  }

  expect tab.is_visible("Week {week} of 10 · Visitor 4 of 4")
  expect tab.texts(css(".speaker")) == ["Dilara the teacher"]
}

// Returns its name.
fn order_silk_mat(tab: BrowserTab) -> Text {
  design_at(tab, "family", ["Field: Ivory", "Border: Red", "Size: Mat", "Knots: Silk"])
  mat = tab.texts(css(".cartoon i"))[0]
  tab.click("Order it for 224")
  mat
}

// Has Dilara's dream woven, and unrolls it for her in week 2. Returns its name.
fn show_dilara_her_dream(tab: BrowserTab) -> Text {
  mat = order_silk_mat(tab)
  bring_dilara(tab, 2)
  expect tab.is_visible("6 cups of tea left") and tab.count(css(".floor button")) == 0
  expect tab.texts(css(".purse")) == ["20–260 dinars left"]
  unroll(tab, [mat])
  mat
}

test "a regular spends the last of their purse, and leaves the book" {
  set_time_limit(120s)
  tab = open_with_dilara_in_book()
  _ = show_dilara_her_dream(tab)
  expect tab.name_of(css(".speech .hearts")) == "4 of 4 hearts"
  expect tab.has_text(css(".bubble p"), "That tag is more than I carry.")
  expect tab.is_visible("3 tries left") and not tab.is_visible("Invite back")
  ask(tab, 258)
  expect tab.texts(css(".bubble p")) == ["258? I simply don't have that much."]
  ask(tab, 257)
  expect tab.texts(css(".limit, .secrets > p:not(.loves), .purse")) == [
    "You got the very last dinar.",
    "Dilara leaves your customer book, since they have nothing left to spend.",
    "Dilara first came with 437 dinars, brought 257 today, and loved",
    "0 dinars left",
  ]

  for button in ["Visit the workshops", "Ledger"] { tab.click(button) }
  cells = tab.texts(css(".lines tbody td"))
  expect tab.count(css(".regular")) == 0
  for (week, price) in [(1, "180"), (2, "257")] {
    expect cells.find("Dilara the teacher, week {week}") is some(at) and cells[at - 4] == price
  }
}

test "a regular who's pleased again stays, and one who buys nothing is gone for good" {
  set_time_limit(120s)
  tab = open_with_dilara_in_book()
  mat = show_dilara_her_dream(tab)
  ask(tab, 228)
  expect tab.texts(css(".limit, .book-news, .loves"))
    == ["Dilara stays in your customer book, pleased and with money left."]
  tab.click("Visit the workshops")
  expect page_of(tab) == [
    "Dilara the teacher",
    "Red",
    "Ivory",
    "Garden",
    "Mat",
    "Silk",
    "1–10 dinars left",
    "Bought Garden Rug for 180, week 1",
    "Bought {mat} for 228 and tipped 22, week 2",
  ]
  expect tab.attribute("Write to Dilara", "aria-pressed") == "false"

  bring_dilara(tab, 3)
  unroll(tab, ["Fine Mat"])
  expect tab.texts(css(".odds")) == ["A sure sale. Their limit is 1–10."]
  tab.click("Say goodbye")
  expect tab.texts(css(".secrets > p:not(.loves), .loves .feature")) == [
    "Dilara leaves your customer book, since there was no sale.",
    "Dilara first came with 437 dinars, brought 7 today, and loved",
    "Ivory",
    "Garden",
    "Mat",
    "Silk",
  ]
  tab.click("Visit the workshops")
  expect not tab.is_visible("Write to Dilara")
}

test "a regular tips at each visit, and their page and the ledger have both tips" {
  set_time_limit(120s)
  tab = open_shop(garden_season(turn: 3))
  for button in ["Unroll Fine Mat", "Fill in 217", "Ask", "Visit the workshops"] {
    tab.click(button)
  }

  expect tab.texts(css(".regular .purse")) == ["202–702 dinars left"]
  mat = order_silk_mat(tab)
  for button in ["Write to Kaveh", "Open for week 2"] { tab.click(button) }
  for _ in 0..3 { see_out(tab) }
  unroll(tab, [mat])
  expect tab.has_text(css(".bubble p"), "I could manage that tag.")
  ask(tab, 250)
  expect tab.texts(css(".tip, .book-news")) == [
    "Kaveh was delighted, and added a tip of 25.",
    "Kaveh stays in your customer book, pleased and with money left.",
  ]

  tab.click("Visit the workshops")
  expect tab.texts(css(".regular :is(.purse, .purchases li)")) == [
    "5–427 dinars left",
    "Bought Fine Mat for 217 and tipped 21, week 1",
    "Bought {mat} for 250 and tipped 25, week 2",
  ]
  tab.click("Ledger")
  expect tab.texts(css(".account dd"))[2..6] == ["+467", "+46", "+0", "885"]
}

const shirin = Visitor { ..parvin, person: 48 }

test "with a guest and a regular coming, either one's forecast can be seen, by name" {
  tab = open_shop(with_two_regulars(shirin))
  for button in ["Write to Hamid", "Write to Dilara"] { tab.click(button) }
  tab.reload()
  expect tab.texts(css(".written-to h3")) == ["Dilara the teacher"]
  expect tab.texts(css(".stockroom li:last-child .guest-forecast"))
    == ["♥ 2 from Shirin", "♥ 0–2 from Dilara"]

  design_at(tab, "family", [])
  expect tab.texts(css(".outlook > span"))
    == ["♥ 1–4 from Shirin", "Worth 99–396 at home", "♥ 1–2 from Dilara", "Worth 99–180 at home"]
  expect tab.texts(css(".choice .loved")) == ["Indigo", "Indigo"]
  tab.click("Notes on Dilara")
  expect tab.texts(css(".choice .loved")) == ["Garden", "Silk"]
  expect tab.has_text(css(".marks"), "your notes on Dilara")
}

test "a guest comes first and the regular last, while the others in the book wait" {
  set_time_limit(120s)
  tab = open_shop(with_two_regulars(shirin))
  hamids_page = tab.texts(css(".regular:first-child"))
  expect hamids_page[0].contains("Hamid") and hamids_page[0].contains("74–314 dinars left")
  for button in ["Write to Hamid", "Write to Dilara", "Open for week 2"] { tab.click(button) }

  expect tab.texts(css(".speaker")) == ["Shirin the teacher"]
  for button in ["Unroll Sample 4", "Fill in 100", "Ask", "Next visitor"] { tab.click(button) }
  for stranger in ["Sabine the teacher", "Davit the baker"] {
    expect tab.texts(css(".speaker")) == [stranger]
    unroll(tab, ["Silk Rug"])
    expect tab.is_visible("Invite back")
    for button in ["Say goodbye", "Next visitor"] { tab.click(button) }
  }

  expect tab.texts(css(".speaker")) == ["Dilara the teacher"]
  unroll(tab, ["Silk Rug"])
  expect not tab.is_visible("Invite back")
  for button in ["Say goodbye", "Visit the workshops"] { tab.click(button) }
  expect tab.texts(css(".regular h3")) == ["Shirin the teacher", "Hamid the teacher"]
  expect tab.texts(css(".regular:last-child")) == hamids_page

  tab.click("Open for week 3")
  for _ in 0..3 { see_out(tab) }
  expect tab.is_visible("Week 3 of 10 · At the workshops")
}

test "a regular who's written to after week 9 comes before the books close" {
  tab = open_shop(with_a_full_book())
  for button in ["Write to Dilara", "Open for week 10"] { tab.click(button) }
  for onward in ["Next visitor", "Next visitor", "Next visitor", "Close the books"] {
    say_goodbye(tab)
    expect tab.is_visible("Dilara left empty-handed") == (onward == "Close the books")
    tab.click(onward)
  }

  expect tab.is_visible("The season is over")
}

test "the fullest book fits a phone, has the deepest purses first, and can be written from at its end" {
  set_time_limit(120s)
  (width, height) = each((390, 844), (320, 568))
  tab = open_shop(with_a_full_book())
  tab.resize(width, height)
  expect tab.count(css(".regular .portrait")) == 27
  for part in ["html", ".regulars"] { expect not tab.overflows_horizontally(css(part)) }
  expect tab.bounding_box(css(".customer-book")).height < F64(height)

  sums = tab.texts(css(".regular .purse")).map(
    purse => purse.cut(' ').0
      .split_text("–")
      .list()
      .sum(end => end.to_int() else panic("{purse} isn't a range"))
  )
  expect sums == sums.sorted().reversed()

  last = css(".regular:last-child button")
  top = tab.bounding_box(css(".regulars")).y - tab.bounding_box(css(".customer-book")).y
  tab.click(last)
  expect tab.attribute(last, "aria-pressed") == "true" and tab.bounding_box(last).height >= 40.0
  expect tab.bounding_box(css(".regulars")).y - tab.bounding_box(css(".customer-book")).y == top
}
