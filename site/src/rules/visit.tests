import ./carpet { Design, usual_tag }
import ./samples {
  four_hearts, garden_mat, no_hearts, one_heart, parvin, quiet_almond, salt_quince, sample, tariq,
  two_hearts, visit_with,
}
import ./taste { Taste }
import ./visitor { Generosity, Spent }

test "the tea runs out after six carpets, but a price can still be named" {
  var visit = visit_with(List.filled_by(9, serial => sample(serial, two_hearts, 100)))
  expect visit.shown.size == 6 and visit.cups_left() == 0
  visit.ask(0, 100)
  expect visit.deal() == Deal { carpet: sample(0, two_hearts, 100), price: 100 }
}

test "unrolling a carpet twice takes one cup" {
  expect visit_with([sample(1, no_hearts, 50), sample(1, no_hearts, 50)]).cups_left() == 5
}

test "a carpet that's still rolled up can't be sold at any price" {
  var visit = visit_with([sample(1, no_hearts, 50)])
  visit.ask(2, 1)
  expect visit.is_open() and visit.refusals.is_empty()
}

test "a visitor in love still stops at the last dinar in their purse" {
  var visit = visit_with([sample(1, four_hearts, 1000)])
  visit.ask(1, 301)
  expect visit.refusals.map(refusal => refusal.objection) == [:beyond_purse]
  visit.ask(1, 300)
  expect visit.deal()?.price == 300
}

test "a refusal says how near the price was, and the third ends the visit" {
  var visit = visit_with([sample(1, two_hearts, 100)])
  for price in [112, 111, 101] { visit.ask(1, price) }
  expect visit.refusals.map(refusal => refusal.objection)
    == [:far_too_high, :a_little_high, :a_little_high]
  visit.ask(1, 1)
  expect visit.outcome == :walked_out
}

test "a showpiece that comes afterward is too late to help" {
  visit = visit_with([sample(1, two_hearts, 100), sample(2, one_heart, 900)])
  expect visit.appraisal(0).worth() == 100
}

test "an anchor and a foil are credited with only what they really added" {
  carpets = [sample(1, one_heart, 900), sample(2, no_hearts, 40), sample(3, two_hearts, 100)]
  for (price, expected) in [
    (158, [(1, 50), (2, 8)]),
    (120, [(1, 12), (2, 8)]),
    (105, [(2, 5)]),
    (100, []),
  ] {
    var visit = visit_with(carpets)
    visit.ask(3, price)
    expect visit.deal() is not none
    expect visit.credits().map(credit => (credit.helper.serial, credit.dinars)) == expected
  }
}

test "an anchor gets no credit if the purse would have been emptied anyway" {
  var visit = visit_with([sample(1, one_heart, 900), sample(2, four_hearts, 200)])
  visit.ask(2, 300)
  expect visit.deal() is not none and visit.credits().is_empty()
}

fn summary_of(credits: [Credit]) -> List<(Int, Role, Int)> {
  credits.map(credit => (credit.helper.serial, credit.role, credit.dinars))
}

// Unrolls the carpets in order, and sells the last.
fn credits_for(visitor: Visitor, carpets: [Carpet], price: Price) -> List<(Int, Role, Int)> {
  var visit = visit_with(carpets, visitor)
  visit.ask(carpets[carpets.size - 1].serial, price)
  if visit.deal() is none { panic("{price} was refused") }
  summary_of(visit.credits())
}

// They give the garden mat two hearts, so by itself it seems worth its tag.
const mat_lover = Visitor { ..parvin, taste: Taste { ..parvin.taste, size: :mat } }

const silk =
  sample(2, Design { ..garden_mat.design, pattern: :medallion, size: :rug, weave: :silk }, 700)

const runner =
  sample(1, Design { ..garden_mat.design, pattern: :stripes, size: :runner, weave: :rustic }, 65)

const grand = Design {
  field: :indigo,
  border: :madder,
  pattern: :garden,
  size: :hall,
  weave: :sturdy,
}

const sturdy_grand = sample(4, grand, 306)
const rustic_grand = sample(5, Design { ..grand, weave: :rustic }, 170)

test "a carpet that took off more than it added earns nothing" {
  // Its lines are +70, −5 and −84.
  expect credits_for(tariq, [salt_quince, quiet_almond], 120) == []
}

test "coarser knots come off a carpet's gentle line, and the rest counts as far as it was needed" {
  // The silk's lines are +70 and −5.
  expect credits_for(mat_lover, [silk, garden_mat], 205) == [(silk.serial, :anchor, 65)]
  expect credits_for(mat_lover, [silk, garden_mat], 141) == [(silk.serial, :anchor, 1)]
  expect credits_for(mat_lover, [silk, garden_mat], 140) == []
  expect credits_for(Visitor { ..mat_lover, budget: 200 }, [silk, garden_mat], 200)
    == [(silk.serial, :anchor, 60)]
}

test "carpets that took nothing off keep their whole lines" {
  expect credits_for(mat_lover, [silk, runner, garden_mat], 232)
    == [(silk.serial, :anchor, 70), (runner.serial, :foil, 22)]
}

test "what one carpet took off isn't set against another's lines" {
  // The silk's line is +70, and the grand one's are +11 and −98.
  expect credits_for(mat_lover, [silk, sturdy_grand, garden_mat], 123)
    == [(silk.serial, :anchor, 70)]
}

test "spoiling uses up a carpet's gentle line before its finer one" {
  // Its lines are +14, +22 and −16.
  expect credits_for(mat_lover, [rustic_grand, garden_mat], 160)
    == [(rustic_grand.serial, :foil, 20)]
}

test "a generous visitor doesn't lift a credit above its line" {
  // The lines are +70 and +22, and 266 is 115% of the 232 that the mat seems worth.
  expect credits_for(Visitor { ..mat_lover, generosity: 115 }, [silk, runner, garden_mat], 266)
    == [(silk.serial, :anchor, 70), (runner.serial, :foil, 22)]
}

// The rule for credits, worked out a dinar at a time.
fn model_credits(
  visitor: Visitor,
  spent: Spent,
  appraisal: Appraisal,
  price: Price,
) -> List<(Int, Role, Int)> {
  var taken_off = Map<Int, Int>()
  for line in [appraisal.foil, appraisal.spoiler] {
    sway = line else continue
    taken_off.get_or_insert(sway.source.serial, 0) -= min(0, appraisal.dinars(line))
  }

  var credits = List<(Int, Role, Int)>(), worth = appraisal.worth()
  for (role, line) in [(Role.anchor, appraisal.anchor), (Role.foil, appraisal.foil)] {
    serial = line?.source.serial else continue
    var left = max(0, appraisal.dinars(line))
    while left > 0 and taken_off.get_or_insert(serial, 0) > 0 {
      left -= 1
      taken_off.get_or_insert(serial, 0) -= 1
    }

    // A dinar of the price needed the line if the visitor would pay it with, but not without.
    var earned = 0
    for dinar in 1..=price {
      is_needed = visitor.most_for(worth - left, spent) < dinar <= visitor.most_for(worth, spent)
      if is_needed and earned < left { earned += 1 }
    }

    if earned > 0 { credits.push((serial, role, earned)) }
    worth -= left
  }

  credits
}

test "credits agree with a slow model, for any carpet on the floor and at high and low prices" (
  designs: [Design; 4],
  taste: Taste,
  generosity: Generosity,
  paid_before: u8,
) {
  visitor = Visitor { ..parvin, taste, generosity }
  spent = Int(paid_before)
  var visit = Visit { visitor, remembered: Notes { spent } }
  for serial, design in designs { visit.unroll(sample(serial, design, usual_tag(design))) }
  for serial in 0..designs.size {
    appraisal = visit.appraisal(serial)
    for percent in [100, 95, 80, 60, 30] {
      price = Price.of(visit.most_for(appraisal.worth()) * percent / 100) else continue
      var sold = copy visit
      sold.ask(serial, price)
      expect summary_of(sold.credits()) == model_credits(visitor, spent, appraisal, price)
    }
  }
}
