// What a carpet is, and how its tag is worked out.
import json { Json }
import random { Rng }

// A sum of dinars that can stand on a tag or be asked for a carpet. There are no fractions.
pub type Price = Int where 1 <= it <= 99_999, "Name a whole price from 1 to 99,999."

pub table Dye | label: Str {
  madder      | "Red"
  indigo      | "Indigo"
  saffron     | "Saffron"
  jade        | "Green"
  plum        | "Plum"
  ivory       | "Ivory"
}

pub table Pattern | label: Str {
  stripes         | "Stripes"
  octagons        | "Octagons"
  garden          | "Garden"
  tree            | "Tree"
  trellis         | "Trellis"
  medallion       | "Medallion"
}

pub table CarpetSize | label: Str | width_cm: Int | length_cm: Int | base_tag: Int {
  mat                | "Mat"      | 90            | 135            | 40
  runner             | "Runner"   | 85            | 260            | 65
  rug                | "Rug"      | 140           | 215            | 100
  hall               | "Grand"    | 190           | 290            | 170
}

// The knot quality, from the coarsest to the finest.
pub table Weave | label: Str | grade: Int | knots_per_cm2: Int | tag_percent: Int {
  rustic        | "Rustic"   | 1          | 6                  | 100
  sturdy        | "Sturdy"   | 2          | 14                 | 180
  fine          | "Fine"     | 3          | 32                 | 350
  silk          | "Silk"     | 4          | 70                 | 700
}

pub Dye is Json
pub Pattern is Json
pub CarpetSize is Json
pub Weave is Json

// All that a visitor's taste responds to.
pub data Design { field: Dye, border: Dye, pattern: Pattern, size: CarpetSize, weave: Weave }
pub Design is Json

pub data Carpet {
  key serial: Int,
  name: Text,
  design: Design,
  // What the trade says it's worth. Visitors see this, but the player names the price.
  tag: Price,
  is_masterpiece: Bool = false,
  // Settles the small choices that its weaver made, such as which motifs run round the border.
  seed: Int = 0,
}

pub Carpet is Json

const masterpiece_percent = 220

pub fn usual_tag(design: Design) -> Price {
  claim result
    == [40, 65, 100, 170][Int(design.size)] * [100, 180, 350, 700][Int(design.weave)] / 100

  design.size.base_tag * design.weave.tag_percent / 100
}

// Numbers and names a season's carpets, so that no two are alike.
pub type Register { pub readonly last_serial: Int = 0, name_offset: Int }
pub Register is Json

pub fn Register.new(edit rng: Rng) -> Register { Register { name_offset: rng.below(name_count) } }

pub fn Register.has_given(self, serial: Int) -> Bool { 1 <= serial <= @last_serial }

// The carpet has the name that goes with its serial this season.
pub spec fn Register.has_named(self, carpet: Carpet) -> Bool {
  carpet.name == name_at(@name_offset, carpet.serial)
}

// These carpets have the serials and names that were given out since `earlier`, in order.
pub spec fn Register.has_just_given(self, carpets: [Carpet], earlier: Register) -> Bool {
  @last_serial == earlier.last_serial + carpets.size
    and @name_offset == earlier.name_offset
    and every place, piece in carpets {
      piece.serial == earlier.last_serial + place + 1 and @has_named(piece)
    }
}

pub fn Register.enter(
  edit self,
  design: Design,
  seed: Int,
  is_masterpiece: Bool = false,
) -> Carpet {
  claim result.serial == @last_serial and @last_serial == old @last_serial + 1
  claim result.design == design and @has_named(result) and @name_offset == old @name_offset
  claim result.tag == usual_tag(design) * (if is_masterpiece { 220 } else { 100 }) / 100

  @last_serial += 1
  tag = usual_tag(design) * (if is_masterpiece { masterpiece_percent } else { 100 }) / 100
  name = name_at(@name_offset, @last_serial)
  Carpet { serial: @last_serial, name, design, tag, is_masterpiece, seed }
}

const first_words: List<Text> = [
  "Morning", "Winter", "Quiet", "Distant", "Wedding", "Desert", "Midnight", "Harvest", "Secret",
  "Mountain", "Summer", "Wandering", "Sleeping", "River", "Lucky", "Evening", "Salt", "Patient",
  "Northern",
]

const second_words: List<Text> = [
  "Caravan", "Orchard", "Falcon", "Fountain", "Lantern", "Quince", "Gazelle", "Promise", "Almond",
  "Comet", "Hoopoe", "Courtyard", "Tulip", "Bridge", "Thunder", "Cypress", "Letter", "Peacock",
  "Well", "Moon", "Jasmine", "Road", "Heron",
]

const name_count = first_words.size * second_words.size

// The two lists' sizes have no common factor, so every pair comes up before any comes up again.
fn name_at(offset: Int, serial: Int) -> Text {
  position = offset.floor_mod(name_count) + serial.floor_mod(name_count)
  first = first_words[position.floor_mod(first_words.size)]
  second = second_words[position.floor_mod(second_words.size)]
  "{first} {second}"
}

pub proof fn names_differ(register: Register, one: Carpet, other: Carpet) {
  require register.has_named(one) and register.has_named(other)
  require 0 < (one.serial - other.serial).abs() < 400
  claim one.name != other.name

  start = register.name_offset.floor_mod(name_count)
  here = start + one.serial.floor_mod(name_count)
  there = start + other.serial.floor_mod(name_count)
  (firsts, seconds) = (first_words.size, second_words.size)
  prove here % firsts != there % firsts or here % seconds != there % seconds

  // A name can be cut back into its two words, and no word is listed twice.
  prove are_words_distinct
  cuts_back(first_words[here % firsts], second_words[here % seconds])
  cuts_back(first_words[there % firsts], second_words[there % seconds])
}

const are_words_distinct: Bool =
  are_distinct_words(first_words) and are_distinct_words(second_words)

fn are_distinct_words(words: [Text]) -> Bool {
  claim if result {
    every place, word in words {
      not word.has(' ') and every other in 0..place { words[other] != word }
    }
  }

  for place, word in words {
    if word.has(' ') or words[..place].has(word) { return false }
  }

  true
}

proof fn cuts_back(first: Str, second: Str) {
  require not first.has(' ')
  claim "{first} {second}".cut(' ') == (first, some(second))
}
