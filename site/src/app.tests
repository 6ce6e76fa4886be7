import test_tabs { css, open_tab }
import ./fixture { open_shop, unroll }

with test_tabs

test "a new season has a full rack, and a reload brings the same visitor" {
  tab = open_tab("/")
  expect tab.count(css(".rack .pile")) == 12 and tab.texts(css(".cash")) == ["236 dinars"]
  before = tab.screen()
  tab.reload()
  expect tab.screen() == before
}

test "two tabs share one season" {
  first = open_shop()
  second = open_tab("/")
  unroll(first, ["Nice"])
  unroll(second, ["Plum"])
  for tab in [first, second] { expect tab.is_visible("4 cups of tea left") }
}

test "a save that's been damaged gives a new season" {
  tab = open_shop()
  tab.store(
    :local,
    "season",
    (tab.stored(:local, "season") else "").replace(`"cash":700`, `"cash":9000`),
  )
  tab.reload()
  expect tab.texts(css(".cash")) == ["236 dinars"]
}

test "a season is given up only once that's been confirmed, and sets no record" {
  tab = open_shop()
  for button in ["How to play", "Start a new season…", "Cancel"] { tab.click(button) }
  expect tab.texts(css(".cash")) == ["700 dinars"]
  expect tab.texts(css(".scale b")) == ["25%", "55%", "100%", "155%", "220%"]
  for button in ["Start a new season…", "Give it up"] { tab.click(button) }
  expect tab.texts(css(".cash")) == ["236 dinars"] and tab.count(css(".help")) == 0
  expect tab.stored(:local, "best") is none
}
