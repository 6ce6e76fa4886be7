import ./samples { four_hearts, no_hearts, one_heart, sample, teacher, two_hearts }

fn visit_with(carpets: [Carpet]) -> Visit {
  var visit = Visit(teacher)
  for carpet in carpets { visit.unroll(carpet) }
  visit
}

test "the tea runs out after six carpets, but a price can still be named" {
  var visit = visit_with(List.filled_by(9, serial => sample(serial, two_hearts, 100)))
  expect visit.shown.size == 6 and visit.cups_left() == 0
  visit.ask(0, 100)
  expect visit.deal() == Deal { carpet: sample(0, two_hearts, 100), price: 100 }
}

test "unrolling a carpet twice takes one cup" {
  expect visit_with([sample(1, no_hearts, 50), sample(1, no_hearts, 50)]).cups_left() == 5
}

test "a carpet that's still rolled up can't be sold at any price" {
  var visit = visit_with([sample(1, no_hearts, 50)])
  visit.ask(2, 1)
  expect visit.is_open() and visit.refusals.is_empty()
}

test "a visitor in love still stops at the last dinar in their purse" {
  var visit = visit_with([sample(1, four_hearts, 1000)])
  visit.ask(1, 301)
  expect visit.refusals.map(refusal => refusal.objection) == [:beyond_purse]
  visit.ask(1, 300)
  expect visit.deal()?.price == 300
}

test "a refusal says how near the price was, and the third ends the visit" {
  var visit = visit_with([sample(1, two_hearts, 100)])
  for price in [112, 111, 101] { visit.ask(1, price) }
  expect visit.refusals.map(refusal => refusal.objection)
    == [:far_too_high, :a_little_high, :a_little_high]
  visit.ask(1, 1)
  expect visit.outcome == :walked_out
}

test "a showpiece that comes afterward is too late to help" {
  visit = visit_with([sample(1, two_hearts, 100), sample(2, one_heart, 900)])
  expect visit.appraisal(0).worth() == 100
}

test "an anchor and a foil are credited with only what they really added" {
  carpets = [sample(1, one_heart, 900), sample(2, no_hearts, 40), sample(3, two_hearts, 100)]
  for (price, expected) in [
    (158, [(1, 50), (2, 8)]),
    (120, [(1, 12), (2, 8)]),
    (105, [(2, 5)]),
    (100, []),
  ] {
    var visit = visit_with(carpets)
    visit.ask(3, price)
    expect visit.deal() is not none
    expect visit.credits().map(credit => (credit.helper.serial, credit.dinars)) == expected
  }
}

test "an anchor gets no credit if the purse would have been emptied anyway" {
  var visit = visit_with([sample(1, one_heart, 900), sample(2, four_hearts, 200)])
  visit.ask(2, 300)
  expect visit.deal() is not none and visit.credits().is_empty()
}
