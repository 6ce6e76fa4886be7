// Carpets and visitors for the rules' tests to share.
import ./carpet { Carpet, Design, Price }
import ./taste { Taste }
import ./visitor { Visitor }

pub const teacher = Visitor {
  person: 0,
  calling: :teacher,
  cups: 6,
  taste: Taste { dye: :indigo, pattern: :garden, size: :rug, weave: :sturdy },
  budget: 300,
  generosity: 100,
}

// Each design is named for the hearts that it gets from the teacher. All but the first are sturdy.
pub const no_hearts = Design {
  field: :madder,
  border: :ivory,
  pattern: :stripes,
  size: :mat,
  weave: :rustic,
}

pub const one_heart = Design { ..no_hearts, weave: :sturdy }
pub const two_hearts = Design { ..one_heart, border: :indigo }
pub const three_hearts = Design { ..two_hearts, pattern: :garden }
pub const four_hearts = Design { ..three_hearts, size: :rug }

pub fn sample(serial: Int, design: Design, tag: Price) -> Carpet {
  Carpet { serial, name: "Sample {serial}", design, tag }
}

pub const tariq = Visitor {
  person: 25,
  calling: :baker,
  cups: 6,
  taste: Taste { dye: :madder, pattern: :medallion, size: :mat, weave: :silk },
  budget: 174,
  generosity: 104,
}

// Tariq gives each of these two hearts, so the first spoils the second.
pub const salt_quince = Carpet {
  serial: 1,
  name: "Salt Quince",
  design: Design { field: :plum, border: :indigo, pattern: :medallion, size: :rug, weave: :silk },
  tag: 700,
}

pub const quiet_almond = Carpet {
  serial: 2,
  name: "Quiet Almond",
  design: Design { field: :plum, border: :saffron, pattern: :medallion, size: :mat, weave: :fine },
  tag: 140,
}
