import test_tabs { BrowserTab, css, wait }
import ./fixture { cash_in, onward_button, open_shop, open_workshops, ways_to_save }
import ./rules/game { Game, Move }
import ./rules/seasons { garden_season, known_season, played, rich_weekend }

with test_tabs

// One thing has the focus, and it's all in the window and clear of the top bar.
fn expect_focus_in_view(tab: BrowserTab, width: Int = 1280, height: Int = 800) {
  expect tab.count(css(":focus:not(:disabled)")) == 1
  (box, bar) = (tab.bounding_box(css(":focus")), tab.bounding_box(css(".top-bar")))
  expect box.x >= -1.0 and box.x + box.width <= F64(width + 1)
  expect box.y + box.height <= F64(height + 1)
  expect box.y >= bar.y + bar.height - 1.0 or tab.count(css(".top-bar :focus")) == 1
}

fn press_twice(tab: BrowserTab, key: Str = "enter") {
  tab.press(key)
  wait(200ms)
  tab.press(key)
  wait(1s)
}

test "by keyboard, a refusal goes back to the price, and two quick Enters don't skip the recap" {
  tab = open_shop(garden_season())
  tab.press_in("Unroll Fine Mat", "enter")
  expect_focus_in_view(tab)
  wait(1s)
  tab.type("Your price", "230")
  tab.press_in(each("Ask", "Your price", "Slide the price"), "enter")
  expect tab.is_visible("2 tries left") and tab.is_focused("Your price")

  // What's typed takes the place of the refused price.
  wait(1s)
  for digit in ["2", "1", "7"] { tab.press(digit) }
  press_twice(tab)
  expect tab.is_visible("Sold for 217") and cash_in(tab) == 834
  tab.press("enter")
  expect tab.is_visible("Week 1 of 10 · Visitor 2 of 3")
  expect_focus_in_view(tab)
}

test "two quick Enters unroll one carpet, and sell nothing" {
  tab = open_shop(garden_season())
  tab.focus("Unroll Fine Mat")
  press_twice(tab)
  expect tab.texts(css(".heard b")) == ["Fine Mat"] and tab.is_visible("3 tries left")
  expect cash_in(tab) == 596
}

test "two quick Enters buy one carpet, and the focus is in view after that and after an order" {
  tab = open_workshops()
  tab.focus(css(`[data-workshop="camp"] li:first-child .buy`))
  press_twice(tab)
  expect tab.is_visible("8 of 14")
  expect_focus_in_view(tab)
  tab.press_in(css(`[data-workshop="camp"] .order`), "enter")
  tab.press_in("Order it for 80", "enter")
  expect tab.is_visible("9 of 14")
  expect_focus_in_view(tab)
}

// Every kind of move, and those that leave nothing like the pressed button behind.
fn ways_to_move() -> List<(Game, List<Text>)> {
  last_cup = played(known_season(), [1, 2, 3, 4, 5].map(serial => Move.unroll(serial)))
  last_try = played(known_season(), [:unroll(2), :ask(2, 400), :ask(2, 350)])
  ways_to_save() + [
    (last_cup, ["Unroll Doormat"]),
    (last_try, ["Say goodbye"]),
    (played(known_season(turn: 3), [:say_goodbye]), ["Visit the workshops"]),
    (played(known_season(week: 10, turn: 3), [:say_goodbye]), ["Close the books"]),
    (played(rich_weekend(), [:add_loom(:camp)]), ["Fund a loom for 140"]),
    (rich_weekend(), [css(`[data-workshop="atelier"] li:nth-child(2) .buy`)]),
    (rich_weekend(), ["Sell Dream to the dealer for 91", "Sell it"]),
  ]
}

test "after any move by keyboard the focus is in view and near, and no quick key makes another" {
  set_time_limit(120s)
  ways = ways_to_move()
  (season, presses) = ways[each(0..ways.size)]
  (width, height, key) = each((1366, 768, "enter"), (390, 600, "space"))
  tab = open_shop(season)
  tab.resize(width, height)
  (calendar, before) = (tab.texts(css(".calendar")), tab.stored(:local, "season"))
  pressed = page_top_to(tab, presses[0])
  for target in presses { tab.press_in(target, key) }
  after = tab.stored(:local, "season")
  expect after != before
  expect_focus_in_view(tab, width, height)
  if tab.texts(css(".calendar")) == calendar {
    expect (page_top_to(tab, css(":focus")) - pressed).abs() < 300.0 or presses.has("How to play")
  } else {
    expect tab.count(css("main > header :focus, .rack > header :focus")) == 1
  }

  wait(450ms)
  tab.press(key)
  tab.press_in(onward_button(tab), key)
  expect tab.stored(:local, "season") == after
  wait(100ms)
  tab.press(key)
  expect tab.stored(:local, "season") != after
}

fn page_top_to(tab: BrowserTab, target: Str) -> F64 {
  tab.bounding_box(target).y - tab.bounding_box(css("#page")).y
}

test "a key that goes down too soon makes no move, however long it's held" {
  key = each("enter", "space")
  tab = open_shop(played(garden_season(), [:unroll(3)]))
  tab.press_in("Ask", "enter")
  wait(200ms)
  tab.key_down(key)
  wait(1s)
  tab.key_repeat(key)
  tab.key_up(key)
  expect tab.count(css(".recap")) == 1
}

test "an Enter that's held down unrolls one carpet, though the focus goes on to the next" {
  tab = open_shop(garden_season())
  tab.focus("Unroll Fine Mat")
  tab.key_down("enter")
  wait(1s)
  tab.key_repeat("enter")
  tab.key_up("enter")
  expect tab.texts(css(".heard b")) == ["Fine Mat"] and tab.is_focused("Unroll Rustic Mat")
}

test "a tap neither scrolls the page nor goes to the price field, even after a key" {
  tab = open_shop(garden_season())
  tab.resize(390, 844)
  tab.press_in("Unroll Fine Mat", "enter")
  wait(1s)
  tab.tap("Unroll Silk Rug")
  expect tab.bounding_box(css("#page")).y == 0.0 and not tab.is_focused("Your price")

  tab.click("Go back to Fine Mat")
  tab.type("Your price", "230")
  scrolled = tab.bounding_box(css("#page")).y
  tab.tap("Ask")
  expect tab.is_visible("2 tries left") and not tab.is_focused("Your price")
  expect tab.bounding_box(css("#page")).y == scrolled
}
