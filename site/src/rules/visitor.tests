import ./samples { four_hearts, no_hearts, one_heart, parvin, sample, three_hearts, two_hearts }

test "each loved feature earns a heart" {
  designs = [no_hearts, one_heart, two_hearts, three_hearts, four_hearts]
  expect designs.map(design => parvin.react_to(sample(1, design, 100), [], 0).hearts)
    == [0, 1, 2, 3, 4]
}

test "the loved dye earns one heart, whether it's in the field, the border or both" {
  for (field, border) in [
    (carpet.Dye.indigo, carpet.Dye.plum),
    (:plum, :indigo),
    (:indigo, :indigo),
  ] {
    expect parvin.taste.hearts_for(Design { ..no_hearts, field, border }) == 1
  }
}

test "a tag that takes the whole purse is affordable, and one dinar more isn't" {
  expect parvin.react_to(sample(1, no_hearts, 300), [], 0).can_afford_tag
  expect not parvin.react_to(sample(1, no_hearts, 301), [], 0).can_afford_tag
}

test "a visitor praises what they love, and then finds something new to say" {
  first = parvin.react_to(sample(1, one_heart, 100), [], 0)
  expect first.remark == Remark { feature: :weave(:sturdy), is_praise: true }
  second = parvin.react_to(sample(2, one_heart, 100), [first], 0)
  expect second.remark == Remark { feature: :dye(:ivory), is_praise: false }
}

test "anyone of any calling can be drawn" (seed: Int, calling: Calling) {
  var rng = random.new(seed)
  expect Visitor.draw(edit rng, 0, calling).calling == calling
}
