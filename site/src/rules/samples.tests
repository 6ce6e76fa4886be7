// Visitors, carpets and visits for the tests to share.
import ./carpet { Carpet, Design, Price }
import ./taste { Taste }
import ./visit { Visit }
import ./visitor { Reaction, Visitor }
import ./worth { Appraisal, appraise }

pub const parvin = Visitor {
  person: 0,
  calling: :teacher,
  cups: 6,
  taste: Taste { dye: :indigo, pattern: :garden, size: :rug, weave: :sturdy },
  budget: 300,
  generosity: 100,
}

// Each design is named for the hearts that it gets from Parvin. All but the first are sturdy.
pub const no_hearts = Design {
  field: :madder,
  border: :ivory,
  pattern: :stripes,
  size: :mat,
  weave: :rustic,
}

pub const one_heart = Design { ..no_hearts, weave: :sturdy }
pub const two_hearts = Design { ..one_heart, border: :indigo }
pub const three_hearts = Design { ..two_hearts, pattern: :garden }
pub const four_hearts = Design { ..three_hearts, size: :rug }

pub fn sample(serial: Int, design: Design, tag: Price) -> Carpet {
  Carpet { serial, name: "Sample {serial}", design, tag }
}

// Her number, like Hamid's, is above those of the strangers in the tests' seasons.
pub const dilara = Visitor {
  person: 60,
  calling: :teacher,
  cups: 6,
  taste: Taste { dye: :ivory, pattern: :garden, size: :mat, weave: :silk },
  budget: 437,
  generosity: 100,
}

// He loves what Dilara does, and has a deeper purse.
pub const kaveh = Visitor { ..dilara, person: 41, calling: :doctor, budget: 900 }

// They give this one heart.
pub const silk_rug = Carpet {
  serial: 1,
  name: "Silk Rug",
  design: Design { field: :plum, border: :jade, pattern: :medallion, size: :rug, weave: :silk },
  tag: 700,
}

// They give this two.
pub const garden_rug = Carpet {
  serial: 2,
  name: "Garden Rug",
  design: Design { field: :ivory, border: :madder, pattern: :garden, size: :rug, weave: :sturdy },
  tag: 180,
}

// They give this three, so it's worth 217 at home. Hamid gives it two.
pub const fine_mat = Carpet {
  serial: 3,
  name: "Fine Mat",
  design: Design { ..garden_rug.design, size: :mat, weave: :fine },
  tag: 140,
}

// They give this three as well.
pub const rustic_mat = Carpet {
  serial: 4,
  name: "Rustic Mat",
  design: Design { ..fine_mat.design, weave: :rustic },
  tag: 40,
}

// They give this four. The family would weave its design for 224.
pub const silk_mat = Carpet {
  serial: 5,
  name: "Silk Mat",
  design: Design { ..fine_mat.design, weave: :silk },
  tag: 280,
}

pub const hamid = Visitor {
  person: 61,
  calling: :teacher,
  cups: 6,
  taste: Taste { dye: :indigo, pattern: :garden, size: :mat, weave: :sturdy },
  budget: 300,
  generosity: 90,
}

// Hamid gives this two hearts. It has the fine mat's serial, so no shop can stock both.
pub const garden_mat = Carpet {
  serial: 3,
  name: "Garden Mat",
  design: Design { field: :madder, border: :plum, pattern: :garden, size: :mat, weave: :fine },
  tag: 140,
}

pub const tariq = Visitor {
  person: 25,
  calling: :baker,
  cups: 6,
  taste: Taste { dye: :madder, pattern: :medallion, size: :mat, weave: :silk },
  budget: 174,
  generosity: 104,
}

// Tariq gives each of these two hearts, so the first spoils the second.
pub const salt_quince = Carpet {
  serial: 1,
  name: "Salt Quince",
  design: Design { field: :plum, border: :indigo, pattern: :medallion, size: :rug, weave: :silk },
  tag: 700,
}

pub const quiet_almond = Carpet {
  serial: 2,
  name: "Quiet Almond",
  design: Design { field: :plum, border: :saffron, pattern: :medallion, size: :mat, weave: :fine },
  tag: 140,
}

// A visit in which these carpets have been unrolled, in order.
pub fn visit_with(carpets: [Carpet], visitor: Visitor = parvin) -> Visit {
  var visit = Visit(visitor)
  for carpet in carpets { visit.unroll(carpet) }
  visit
}

// Shows Parvin these designs with these tags, however many there are, and appraises the last.
pub fn appraise_last(pieces: [(Design, Price)]) -> Appraisal {
  var shown = List<Reaction>()
  for serial, (design, tag) in pieces {
    shown.push(parvin.react_to(sample(serial, design, tag), shown, 0))
  }

  last = shown.pop() else panic("there's nothing to appraise")
  appraise(shown, last.carpet, last.hearts)
}
