import ./samples { no_hearts, sample }

fn stocked(workshop: Workshop, looms: Looms, seed: Int) -> Partner {
  var rng = random.new(seed), partner = Partner { workshop, looms }
  var register = Register(edit rng)
  partner.start_week(edit register, edit rng)
  partner
}

test "a workshop offers only what it can weave, and more with each loom" (
  workshop: Workshop,
  looms: Looms,
  seed: Int,
) {
  partner = stocked(workshop, looms, seed)
  expect partner.offers.size == looms + 1
  expect partner.offers.all(offer => partner.can_weave(offer.design))
  masterpieces = if workshop == :atelier and looms == 3 { 1 } else { 0 }
  expect partner.offers.count(offer => offer.is_masterpiece) == masterpieces
}

test "ready-made carpets come in just a workshop's own weaves, and a third loom adds a finer one" {
  (workshop, looms) = (each(Workshop.all), each(1, 2, 3))
  offers = List.filled_by(40, seed => stocked(workshop, looms, seed)).flat_map(it => it.offers)
  coarsest = Int(workshop) + 1
  finest = coarsest + (if looms == 3 { 2 } else { 1 })
  for weave in Weave.all {
    expect offers.any(offer => offer.design.weave == weave) == (coarsest <= weave.grade <= finest)
  }
}

test "each loom lowers what a carpet costs, and a commission costs a little more" {
  partners = [1, 2, 3].map(looms => Partner { workshop: :camp, looms })
  expect partners.map(partner => partner.cost_of(sample(1, no_hearts, 200))) == [136, 114, 92]
  expect partners.map(partner => partner.commission_cost(no_hearts)) == [32, 27, 23]
  expect partners.map(partner => partner.next_loom_cost() else 0) == [60, 140, 0]
}

test "the first stock has every dye and every pattern" (seed: Int) {
  var rng = random.new(seed)
  var register = Register(edit rng)
  designs = first_stock(edit register, edit rng).map(piece => piece.design)
  expect Dye.all.all(dye => designs.any(design => design.field == dye))
  expect Pattern.all.all(pattern => designs.any(design => design.pattern == pattern))
  expect designs.all(design => design.field != design.border)
}

test "each workshop has its own price for a second loom and a third" {
  for (looms, costs) in [(1, [60, 120, 250]), (2, [140, 300, 500])] {
    expect Workshop.all.map(workshop => Partner { workshop, looms }.next_loom_cost() else 0)
      == costs
  }
}

test "a commission has one of the workshop's two patterns and two different dyes, in any weave" {
  (workshop, looms) = (each(Workshop.all), each(1, 2, 3))
  design = Design {
    ..no_hearts,
    pattern: each(Pattern.all),
    weave: each(Weave.all),
    border: each(Dye.madder, Dye.ivory),
  }

  is_theirs = Int(design.pattern) / 2 == Int(workshop)
  expect Partner { workshop, looms }.can_weave(design)
    == (is_theirs and design.field != design.border)
}
