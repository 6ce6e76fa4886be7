import test_tabs { css }
import ../fixture { open_shop, unroll }
import ../rules/carpet { Design }
import ../rules/game { arranged }
import ../rules/samples { sample, teacher, three_hearts }

with test_tabs

test "the help allows for a spoiler that adds more than it takes off" {
  coarse = sample(1, Design { ..three_hearts, weave: :rustic }, 170)
  fine = sample(2, Design { ..three_hearts, weave: :fine }, 140)
  tab = open_shop(arranged(teacher, [coarse, fine]))
  unroll(tab, ["Sample 1", "Sample 2"])
  expect tab.texts(css(".reckoning dd")) == ["140", "+0", "+14", "+22", "−16", "160"]
  tab.click("How to play")
  expect tab.has_text(css(".order"), "That undoes its gentleness, but its knots still count.")
}
