// What a visitor loves, and how a carpet measures up to that.
import json { Json }
import random { Rng }
import ./carpet { CarpetSize, Design, Dye, Pattern, Weave }

// Everyone loves exactly one dye, one pattern, one size and one weave.
pub data Taste { dye: Dye, pattern: Pattern, size: CarpetSize, weave: Weave }
pub Taste is Json

// One thing about a carpet that someone could love.
pub type Feature = dye(Dye) | pattern(Pattern) | size(CarpetSize) | weave(Weave)
pub Feature is Json

pub type Hearts = Int where 0 <= it <= 4

// What a visitor says aloud about one of a carpet's features.
pub data Remark { feature: Feature, is_praise: Bool }
pub Remark is Json

pub fn Taste.draw(edit rng: Rng) -> Taste {
  Taste {
    dye: Dye.all[rng.below(Dye.all.size)],
    pattern: Pattern.all[rng.below(Pattern.all.size)],
    size: CarpetSize.all[rng.below(CarpetSize.all.size)],
    weave: Weave.all[rng.below(Weave.all.size)],
  }
}

pub fn Taste.loves(self, feature: Feature) -> Bool {
  claim result == [Feature.dye(@dye), :pattern(@pattern), :size(@size), :weave(@weave)].has(feature)

  match feature {
    :dye(dye) => dye == @dye
    :pattern(pattern) => pattern == @pattern
    :size(size) => size == @size
    :weave(weave) => weave == @weave
  }
}

// A heart each for the dye, the pattern, the size and the weave. The dye counts whether it's in the
// field or in the border.
pub fn Taste.hearts_for(self, design: Design) -> Hearts {
  claim result == [Feature.dye(@dye), :pattern(@pattern), :size(@size), :weave(@weave)].count(
    loved => features_of(design).has(loved)
  )

  one_if(design.field == @dye or design.border == @dye)
    + one_if(design.pattern == @pattern)
    + one_if(design.size == @size)
    + one_if(design.weave == @weave)
}

fn one_if(is_true: Bool) -> Int {
  if is_true { 1 } else { 0 }
}

pub fn features_of(design: Design) -> [Feature; 5] {
  claim every feature: Feature {
    result.has(feature) == match feature {
      :dye(dye) => dye == design.field or dye == design.border
      :pattern(pattern) => pattern == design.pattern
      :size(size) => size == design.size
      :weave(weave) => weave == design.weave
    }
  }

  [
    :dye(design.field),
    :dye(design.border),
    :pattern(design.pattern),
    :size(design.size),
    :weave(design.weave),
  ]
}

// A visitor speaks of something that's new to the conversation if they can, and would rather praise
// than complain. Of a four-heart carpet they'd rather repeat themselves than complain. `turn`
// varies which feature comes to mind first.
pub fn Taste.remark_on(self, design: Design, mentioned: [Feature], turn: Size) -> Remark {
  claim features_of(design).has(result.feature)
  claim result.is_praise == @loves(result.feature)
  claim if @hearts_for(design) == 4 { result.is_praise }

  (features, is_dream) = (features_of(design), @hearts_for(design) == 4)
  var chosen = features[turn % 5]
  for step in 1..5 {
    other = features[(turn + step) % 5]
    if @urge_to_mention(other, mentioned, is_dream)
        > @urge_to_mention(chosen, mentioned, is_dream) {
      chosen = other
    }
  }

  Remark { feature: chosen, is_praise: @loves(chosen) }
}

fn Taste.urge_to_mention(self, feature: Feature, mentioned: [Feature], is_dream: Bool) -> Int {
  if is_dream and not @loves(feature) { return 0 }
  2 * one_if(not mentioned.has(feature)) + one_if(@loves(feature))
}

pub fn Feature.label(self) -> Str {
  match self {
    :dye(dye) => dye.label
    :pattern(pattern) => pattern.label
    :size(size) => size.label
    :weave(weave) => weave.label
  }
}
