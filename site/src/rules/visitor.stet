// The people who come in, and how they react to a carpet.
import json { Json }
import random { Rng }
import ./carpet { Carpet, Design, Price }
import ./taste { Feature, Hearts, Remark, Taste, features_of }

// Anyone can see what a visitor does for a living, which gives a rough idea of their purse.
pub table Calling | label: Str       | least_budget: Price | most_budget: Price {
  student         | "student"        | 70                  | 170
  baker           | "baker"          | 110                 | 270
  teacher         | "teacher"        | 160                 | 380
  captain         | "ferry captain"  | 230                 | 520
  doctor          | "doctor"         | 330                 | 750
  merchant        | "spice merchant" | 470                 | 1050
  judge           | "judge"          | 650                 | 1450
  singer          | "opera singer"   | 900                 | 2000
  envoy           | "royal envoy"    | 1300                | 2900
}

pub Calling is Json

pub const least_generosity = 85
pub const most_generosity = 115

// How much a visitor would pay, as a percentage of what a carpet seems worth.
pub type Generosity = Int where least_generosity <= it <= most_generosity

// A visitor drinks a cup of tea with each carpet.
pub type Cups = Int where 5 <= it <= 7

pub data Visitor {
  // Which of the townspeople this is. It gives them their name and their face.
  person: Size,
  calling: Calling,
  cups: Cups,
  taste: Taste,
  budget: Price,
  generosity: Generosity,
} where calling.least_budget <= budget <= calling.most_budget

pub Visitor is Json

pub fn Visitor.draw(edit rng: Rng, person: Size, calling: Calling) -> Visitor {
  Visitor {
    person,
    calling,
    cups: [5, 6, 6, 6, 7][rng.below(5)],
    taste: Taste.draw(edit rng),
    budget: rng.between(calling.least_budget, calling.most_budget),
    generosity: rng.between(least_generosity, most_generosity),
  }
}

// All that a visitor gives away on seeing a carpet.
pub data Reaction { carpet: Carpet, hearts: Hearts, remark: Remark, can_afford_tag: Bool }
pub Reaction is Json

// Whether someone with this taste could have reacted so, and meant it.
pub fn Reaction.fits(self, taste: Taste) -> Bool {
  @hearts == taste.hearts_for(@carpet.design) and @remark.is_praise == taste.loves(@remark.feature)
}

pub fn Reaction.is_honest(self, visitor: Visitor) -> Bool {
  @fits(visitor.taste) and @can_afford_tag == (@carpet.tag <= visitor.budget)
}

pub fn Visitor.react_to(self, carpet: Carpet, earlier: [Reaction]) -> Reaction {
  claim result.carpet == carpet and result.is_honest(self)
  claim features_of(carpet.design).has(result.remark.feature)

  mentioned = earlier.map(reaction => reaction.remark.feature)
  Reaction {
    carpet,
    hearts: @taste.hearts_for(carpet.design),
    remark: @taste.remark_on(carpet.design, mentioned, earlier.size),
    can_afford_tag: carpet.tag <= @budget,
  }
}
