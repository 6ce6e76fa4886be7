import test_tabs { css }
import ../fixture { ask, open_shop, unroll }
import ../rules/samples { dilara }
import ../rules/seasons { garden_season }

with test_tabs

test "the floor gives each carpet's profit or loss at its highest sure price, until the visit ends" {
  tab = open_shop(garden_season(dilara))
  unroll(tab, ["Silk Rug", "Garden Rug"])
  expect tab.texts(css(".sure b")) == ["−220", "+92"]
  expect tab.attribute("Go back to Silk Rug", "aria-description")
    == "At its highest sure price, you'd lose 220."

  // Refusing 290 as far too much shows that she has it, and 85% of the garden rug's 256 is 217.
  ask(tab, 290)
  expect tab.texts(css(".sure b")) == ["−130", "+109"]
  ask(tab, 217)
  expect tab.is_visible("Garden Rug cost 108, so you gain 109.") and tab.count(css(".sure")) == 0
}
