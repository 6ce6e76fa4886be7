import test_tabs { css, open_tab }
import ./fixture { open_shop, unroll }

with test_tabs

test "a new season has a full rack, and a reload brings the same visitor" {
  tab = open_tab("/")
  expect tab.count(css(".rack .pile")) == 12 and tab.texts(css(".cash")) == ["236 dinars"]
  before = tab.screen()
  tab.reload()
  expect tab.screen() == before
}

test "two tabs share one season" {
  first = open_shop()
  second = open_tab("/")
  unroll(first, ["Nice"])
  unroll(second, ["Plum"])
  for tab in [first, second] { expect tab.is_visible("4 cups of tea left") }
}

test "a save that's been damaged gives a new season" {
  tab = open_shop()
  tab.store(
    :local,
    "season",
    (tab.stored(:local, "season") else "").replace(`"cash":700`, `"cash":9000`),
  )
  tab.reload()
  expect tab.texts(css(".cash")) == ["236 dinars"]
}
