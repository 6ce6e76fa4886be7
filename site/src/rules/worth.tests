import ./carpet { Design }
import ./samples {
  appraise_last, four_hearts, no_hearts, one_heart, sample, three_hearts, two_hearts,
}

test "a carpet that's shown first is worth what its hearts make of its tag" {
  designs = [no_hearts, one_heart, two_hearts, three_hearts, four_hearts]
  expect designs.map(design => appraise_last([(design, 200)]).worth()) == [50, 110, 200, 310, 440]
}

test "an expensive piece does more the earlier it comes" {
  dear = (one_heart, 400)
  cheap = (one_heart, 50)
  last = (two_hearts, 100)
  expect percent_of(appraise_last([dear, cheap, cheap, cheap, last]).anchor) == 50
  expect percent_of(appraise_last([cheap, dear, cheap, cheap, last]).anchor) == 30
  expect percent_of(appraise_last([cheap, cheap, dear, cheap, last]).anchor) == 20
  expect percent_of(appraise_last([cheap, cheap, cheap, dear, last]).anchor) == 10
}

test "a piece that's only a little dearer does only a little, and an equal one nothing" {
  expect percent_of(appraise_last([(one_heart, 125), (two_hearts, 100)]).anchor) == 12
  expect appraise_last([(one_heart, 100), (two_hearts, 100)]).anchor is none
}

test "only the strongest anchor counts" {
  appraisal = appraise_last([(one_heart, 150), (one_heart, 900), (two_hearts, 100)])
  expect appraisal.anchor == Sway { source: sample(1, one_heart, 900), percent: 30 }
}

test "a dear piece that was loved spoils the rest, unless they're loved more" {
  expect appraise_last([(two_hearts, 400), (two_hearts, 100)]).worth() == 100 + 50 - 2 - 60
  expect appraise_last([(four_hearts, 400), (two_hearts, 100)]).worth() == 100 + 50 - 2 - 80
  expect appraise_last([(two_hearts, 400), (three_hearts, 100)]).worth() == 155 + 77 - 3
  expect appraise_last([(one_heart, 400), (one_heart, 100)]).spoiler is none
  expect appraise_last([(four_hearts, 90), (two_hearts, 100)]).spoiler is none
}

test "the knots are judged against those of the carpet just before" {
  silk = (Design { ..no_hearts, weave: :silk }, 100)
  rustic = (no_hearts, 100)
  expect percent_of(appraise_last([rustic, silk]).foil) == 24
  expect percent_of(appraise_last([silk, rustic]).foil) == -12
  expect percent_of(appraise_last([rustic, silk, silk]).foil) == -2
}

test "no order of showing makes a carpet worth less than nothing" (
  earlier: List<(Design, Price)>,
  last: (Design, Price),
) {
  expect appraise_last(earlier + [last]).worth() >= 0
}

test "the best order adds 74%, and the worst takes off 82%" {
  silk = Design { ..two_hearts, pattern: :garden, weave: :silk }
  expect appraise_last([(no_hearts, 200), (silk, 100)]).worth() == 174

  // Whatever spoils a carpet also makes it feel gentle, if only by 10%.
  plain = Design { ..silk, weave: :rustic }
  cheap = (silk, 10)
  expect appraise_last([cheap, cheap, cheap, (four_hearts, 200), cheap, (plain, 100)]).worth() == 18
}

test "each line drops its own fraction of a dinar, whether it's a gain or a loss" {
  appraisal = appraise_last([(two_hearts, 400), (two_hearts, 99)])
  lines = [appraisal.anchor, appraisal.foil, appraisal.spoiler]
  expect lines.map(line => appraisal.dinars(line)) == [49, -1, -59]
  expect appraisal.worth() == 88
}
