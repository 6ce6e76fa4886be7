import test_tabs { BrowserTab, css, wait }
import ./fixture { kaveh_season, open_shop, open_workshops, unroll }

with test_tabs

fn cash_in(tab: BrowserTab) -> Text { tab.texts(css(".cash b"))[0] }

// One thing has the focus, and it's all in the window and clear of the top bar.
fn expect_focus_in_view(tab: BrowserTab, width: Int = 1280, height: Int = 800) {
  expect tab.count(css(":focus:not(:disabled)")) == 1
  (box, bar) = (tab.bounding_box(css(":focus")), tab.bounding_box(css(".top-bar")))
  expect box.x >= -1.0 and box.x + box.width <= F64(width + 1)
  expect box.y + box.height <= F64(height + 1)
  expect box.y >= bar.y + bar.height - 1.0 or tab.count(css(".top-bar :focus")) == 1
}

fn press_twice(tab: BrowserTab, key: Str = "enter") {
  tab.press(key)
  wait(200ms)
  tab.press(key)
  wait(1s)
}

test "by keyboard, a refusal goes back to the price, and two quick Enters don't skip the recap" {
  tab = open_shop(kaveh_season())
  tab.press_in("Unroll Fine Mat", "enter")
  expect_focus_in_view(tab)
  wait(1s)
  tab.type("Your price", "230")
  tab.press_in(each("Ask", "Your price", "Slide the price"), "enter")
  expect tab.is_visible("2 tries left") and tab.is_focused("Your price")

  // What's typed takes the place of the refused price.
  wait(1s)
  for digit in ["2", "1", "7"] { tab.press(digit) }
  press_twice(tab)
  expect tab.is_visible("Sold for 217") and cash_in(tab) == "834"
  tab.press("enter")
  expect tab.is_visible("Week 1 of 10 · Visitor 2 of 3")
  expect_focus_in_view(tab)
}

test "two quick Enters unroll one carpet, and sell nothing" {
  tab = open_shop(kaveh_season())
  tab.focus("Unroll Fine Mat")
  press_twice(tab)
  expect tab.texts(css(".heard b")) == ["Fine Mat"] and tab.is_visible("3 tries left")
  expect cash_in(tab) == "596"
}

test "two quick Enters buy one carpet, and the focus is in view after that and after an order" {
  tab = open_workshops()
  tab.focus(css(`[data-workshop="camp"] li:first-child .buy`))
  press_twice(tab)
  expect tab.is_visible("8 of 14")
  expect_focus_in_view(tab)
  tab.press_in(css(`[data-workshop="camp"] .order`), "enter")
  tab.press_in("Order it for 80", "enter")
  expect tab.is_visible("9 of 14")
  expect_focus_in_view(tab)
}
