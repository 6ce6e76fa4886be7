import ./carpet { Design }
import ./samples { four_hearts, no_hearts, one_heart, sample, teacher, two_hearts }
import ./taste { features_of }
import ./visit { Visit }

fn visit_with(pieces: [(Design, Price)]) -> Visit {
  var visit = Visit(teacher)
  for serial, (design, tag) in pieces { visit.unroll(sample(serial, design, tag)) }
  visit
}

test "a blank notebook rules nothing out" (feature: Feature) {
  expect verdict_on(suspects([]), feature) == :possible
}

test "no hearts rules out all that's on the carpet, and nothing else" {
  reactions = visit_with([(no_hearts, 50)]).shown
  expect features_of(no_hearts)
    .all(feature => verdict_on(suspects(reactions), feature) == :ruled_out)
  expect verdict_on(suspects(reactions), :dye(:plum)) == :possible
}

test "praise that explains the only heart rules out the rest of the carpet" {
  reactions = visit_with([(one_heart, 50)]).shown
  expect verdict_on(suspects(reactions), :weave(:sturdy)) == :loved
  expect verdict_on(suspects(reactions), :weave(:silk)) == :ruled_out
  expect verdict_on(suspects(reactions), :pattern(:stripes)) == :ruled_out
}

test "counting hearts finds what was never said aloud" {
  reactions = visit_with([(four_hearts, 50)]).shown
  expect reactions[0].remark.feature == :dye(:indigo)
  expect verdict_on(suspects(reactions), :pattern(:garden)) == :loved
}

test "tags and refusals close in on the purse" {
  expect purse_bounds(:teacher, Notes {}) == Bounds { least: 200, most: 440 }
  var visit = visit_with([(four_hearts, 220), (no_hearts, 350), (no_hearts, 900)])
  expect purse_bounds(:teacher, visit.notes()) == Bounds { least: 220, most: 349 }
  visit.ask(0, 320)
  visit.ask(1, 280)
  expect purse_bounds(:teacher, visit.notes()) == Bounds { least: 280, most: 319 }
}

test "refusals close in on the price" {
  var visit = visit_with([(two_hearts, 100)])
  expect price_bounds(:teacher, visit.notes(), 100) == Bounds { least: 85, most: 115 }
  visit.ask(0, 114)
  expect price_bounds(:teacher, visit.notes(), 100) == Bounds { least: 85, most: 102 }
  visit.ask(0, 102)
  expect price_bounds(:teacher, visit.notes(), 100) == Bounds { least: 92, most: 101 }
}
