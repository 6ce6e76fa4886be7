import test_tabs { css }
import ../fixture { open_shop, unroll }
import ../rules/carpet { Design, Price }
import ../rules/game { arranged }
import ../rules/samples {
  appraise_last, four_hearts, no_hearts, one_heart, parvin, sample, three_hearts, two_hearts,
}
import ../rules/worth { percent_of }

with test_tabs

test "the help allows for a spoiler that adds more than it takes off" {
  coarse = sample(1, Design { ..three_hearts, weave: :rustic }, 170)
  fine = sample(2, Design { ..three_hearts, weave: :fine }, 140)
  tab = open_shop(arranged(parvin, [coarse, fine]))
  unroll(tab, ["Sample 1", "Sample 2"])
  expect tab.texts(css(".reckoning dd")) == ["140", "+0", "+14", "+22", "−16", "160"]
  tab.click("How to play")
  expect tab.has_text(css(".order"), "That undoes its gentleness, but its knots still count.")
}

fn percents_in(text: Str) -> List<Int> {
  text.words().list().filter(word => word.has('%')).filter_map(word => word.cut('%').0.to_int())
}

test "the help gives each effect of the order at the size that a visit does" {
  dear: (Design, Price) = (no_hearts, 200)
  cheap: (Design, Price) = (no_hearts, 100)
  gentle = [appraise_last([dear, cheap]).anchor, appraise_last([cheap, dear, cheap]).anchor]
  spoiled = [two_hearts, three_hearts, four_hearts].map(
    loved => appraise_last([(loved, 200), cheap]).spoiler
  )

  (rustic, sturdy) = (no_hearts, one_heart)
  knots = [(rustic, sturdy), (sturdy, rustic), (sturdy, sturdy)].map(
    ((previous, next)) => appraise_last([(previous, 100), (next, 100)]).foil
  )

  tab = open_shop()
  tab.click("How to play")
  expect tab.texts(css(".order li")).map(rule => percents_in(rule))
    == [gentle[..], spoiled[..], knots[..]].map(lines => lines.map(line => percent_of(line).abs()))
}

test "the help explains regulars, with the rules' figures" {
  tab = open_shop()
  tab.click("How to play")
  for rule in [
    "A sale pleases if the carpet got 2 hearts or more, and the price is at most that worth.",
    "joins your customer book, except in week 10.",
    "They come after the usual 3, and can't be invited back.",
    "They stay in the book only by another pleasing sale that leaves them money.",
  ] {
    expect tab.has_text(css(".winning"), rule)
  }
}

test "the help explains tips" {
  tab = open_shop()
  tab.click("How to play")
  for rule in [
    "delighted if the sale pleases and the carpet got 3 hearts or more, in any week.",
    "a tip of a tenth of the price, dropping any fraction",
    "someone who's short tips only what's left",
  ] {
    expect tab.has_text(css(".tipping"), rule)
  }
}
