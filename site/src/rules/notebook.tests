import ./samples {
  dilara, four_hearts, garden_mat, garden_rug, hamid, no_hearts, one_heart, sample, silk_mat,
  silk_rug, two_hearts, visit_with,
}
import ./taste { features_of }

test "a blank notebook rules nothing out" (feature: Feature) {
  expect verdict_on(suspects([]), feature) == :possible
}

test "no hearts rules out all that's on the carpet, and nothing else" {
  reactions = visit_with([sample(0, no_hearts, 50)]).shown
  expect features_of(no_hearts)
    .all(feature => verdict_on(suspects(reactions), feature) == :ruled_out)
  expect verdict_on(suspects(reactions), :dye(:plum)) == :possible
}

test "praise that explains the only heart rules out the rest of the carpet" {
  reactions = visit_with([sample(0, one_heart, 50)]).shown
  expect verdict_on(suspects(reactions), :weave(:sturdy)) == :loved
  expect verdict_on(suspects(reactions), :weave(:silk)) == :ruled_out
  expect verdict_on(suspects(reactions), :pattern(:stripes)) == :ruled_out
}

test "counting hearts finds what was never said aloud" {
  reactions = visit_with([sample(0, four_hearts, 50)]).shown
  expect reactions[0].remark.feature == :dye(:indigo)
  expect verdict_on(suspects(reactions), :pattern(:garden)) == :loved
}

test "tags and refusals close in on the purse" {
  expect purse_bounds(:teacher, Notes {}) == Bounds { least: 200, most: 440 }
  var visit =
    visit_with([sample(0, four_hearts, 220), sample(1, no_hearts, 350), sample(2, no_hearts, 900)])
  expect purse_bounds(:teacher, visit.notes()) == Bounds { least: 220, most: 349 }
  visit.ask(0, 320)
  visit.ask(1, 280)
  expect purse_bounds(:teacher, visit.notes()) == Bounds { least: 280, most: 319 }
}

test "refusals close in on the price" {
  var visit = visit_with([sample(0, two_hearts, 100)])
  expect price_bounds(:teacher, visit.notes(), 100) == Bounds { least: 85, most: 115 }
  visit.ask(0, 114)
  expect price_bounds(:teacher, visit.notes(), 100) == Bounds { least: 85, most: 102 }
  visit.ask(0, 102)
  expect price_bounds(:teacher, visit.notes(), 100) == Bounds { least: 92, most: 101 }
}

test "a price that's paid proves that they had it, and then comes off both ends of the range" {
  var visit = visit_with([silk_rug, garden_rug], dilara)
  visit.ask(garden_rug.serial, 180)
  expect purse_bounds(:teacher, visit.notes()) == Bounds { least: 20, most: 260 }

  // She has 257, and can't manage a tag that she could have on her first visit.
  visit = visit.again()
  visit.unroll(sample(9, silk_mat.design, 259))
  expect purse_bounds(:teacher, visit.notes()) == Bounds { least: 20, most: 258 }
  visit.ask(9, 258)
  expect purse_bounds(:teacher, visit.notes()) == Bounds { least: 20, most: 257 }

  // Her tips come off too. They're 0, 1, 22, the last 7 and 0.
  (price, least, most) = each((9, 11, 248), (10, 9, 246), (228, 1, 7), (250, 0, 0), (257, 0, 0))
  visit.ask(9, price)
  expect purse_bounds(:teacher, visit.notes()) == Bounds { least, most }
}

test "a price that was refused as high still proves that they had it" {
  var visit = visit_with([garden_mat], hamid)
  for price in [250, 126] { visit.ask(garden_mat.serial, price) }
  expect purse_bounds(:teacher, visit.notes()) == Bounds { least: 124, most: 314 }
}
