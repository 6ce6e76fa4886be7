// The people who come in, and how they react to a carpet.
import json { Json }
import random { Rng }
import ./carpet { Carpet, Design, Price }
import ./taste { Feature, Hearts, Remark, Taste, features_of }

// Anyone can see what a visitor does for a living, which gives a rough idea of their purse.
pub table Calling | label: Str       | least_budget: Price | most_budget: Price {
  student         | "student"        | 90                  | 210
  baker           | "baker"          | 130                 | 300
  teacher         | "teacher"        | 200                 | 440
  captain         | "ferry captain"  | 300                 | 640
  doctor          | "doctor"         | 440                 | 940
  merchant        | "spice merchant" | 640                 | 1350
  judge           | "judge"          | 920                 | 1900
  singer          | "opera singer"   | 1300                | 2700
  envoy           | "royal envoy"    | 1800                | 3800
}

pub Calling is Json

pub const least_generosity = 85
pub const most_generosity = 115

// How much a visitor would pay, as a percentage of what a carpet seems worth.
pub type Generosity = Int where least_generosity <= it <= most_generosity

// A visitor drinks a cup of tea with each carpet.
pub type Cups = Int where 5 <= it <= 7

pub data Visitor {
  // Which of the townspeople this is. It gives them their name and their face.
  person: Size,
  calling: Calling,
  cups: Cups,
  taste: Taste,
  // The purse that they first come with. It's never refilled.
  budget: Price,
  generosity: Generosity,
} where calling.least_budget <= budget <= calling.most_budget

pub Visitor is Json

pub fn Visitor.draw(edit rng: Rng, person: Size, calling: Calling) -> Visitor {
  Visitor {
    person,
    calling,
    cups: [5, 6, 6, 6, 7][rng.below(5)],
    taste: Taste.draw(edit rng),
    budget: rng.between(calling.least_budget, calling.most_budget),
    generosity: rng.between(least_generosity, most_generosity),
  }
}

// All that someone has paid the shop so far. What they say of money goes by what that leaves them,
// so each reaction and refusal is noted with it.
pub type Spent = Int where 0 <= it <= 99_999

pub fn Visitor.purse_after(self, spent: Spent) -> Int { @budget - spent }

// All that a visitor gives away on seeing a carpet.
pub data Reaction {
  carpet: Carpet,
  hearts: Hearts,
  remark: Remark,
  can_afford_tag: Bool,
  spent: Spent = 0,
}

pub Reaction is Json

// Whether someone with this taste could have reacted so, and meant it.
pub fn Reaction.fits(self, taste: Taste) -> Bool {
  @hearts == taste.hearts_for(@carpet.design) and @remark.is_praise == taste.loves(@remark.feature)
}

// The claims judge `react_to` by this, so it works out the purse for itself.
pub fn Reaction.is_honest(self, visitor: Visitor) -> Bool {
  @fits(visitor.taste) and @can_afford_tag == (@carpet.tag <= visitor.budget - @spent)
}

pub fn Visitor.react_to(self, carpet: Carpet, earlier: [Reaction], spent: Spent) -> Reaction {
  claim result.carpet == carpet and result.spent == spent and result.is_honest(self)
  claim features_of(carpet.design).has(result.remark.feature)

  // This is no part of being honest, since a saved season may hold such a complaint.
  claim if result.hearts == 4 { result.remark.is_praise }

  mentioned = earlier.map(reaction => reaction.remark.feature)
  Reaction {
    carpet,
    hearts: @taste.hearts_for(carpet.design),
    remark: @taste.remark_on(carpet.design, mentioned, earlier.size),
    can_afford_tag: carpet.tag <= @purse_after(spent),
    spent,
  }
}

// What a carpet seems worth, in dinars. Nothing lifts that to four times the highest tag.
pub type Worth = Int where 0 <= it <= 400_000

// Why a visitor turned a price down.
pub type Objection = beyond_purse | a_little_high | far_too_high
pub Objection is Json

pub data Refusal { serial: Int, worth: Worth, price: Price, objection: Objection, spent: Spent = 0 }
pub Refusal is Json

// What someone of this generosity would pay for a carpet, if their purse were deep enough.
pub fn willing_price(worth: Worth, generosity: Generosity) -> Int {
  claim 100 * result <= worth * generosity < 100 * (result + 1)

  // Everyone is within 15% of what it seems worth, as "How to play" promises.
  claim 85 * worth / 100 <= result <= 115 * worth / 100

  worth * generosity / 100
}

// A price is a little high if a tenth off would do.
pub fn objection_on_merit(worth: Worth, generosity: Generosity, price: Price) -> Objection? {
  willing = willing_price(worth, generosity)
  if price <= willing { return none }
  if price - price / 10 <= willing { :a_little_high } else { :far_too_high }
}

pub fn Visitor.objection_to(self, worth: Worth, price: Price, spent: Spent) -> Objection? {
  claim (result is none)
    == (spent + price <= @budget and price <= willing_price(worth, @generosity))
  claim (result == :beyond_purse) == (spent + price > @budget)

  // Someone who says that a price is close would really take a tenth less.
  claim if result == :a_little_high { price - price / 10 <= @most_for(worth, spent) }
  claim if result == :far_too_high { price - price / 10 > @most_for(worth, spent) }

  if price > @purse_after(spent) {
    :beyond_purse
  } else {
    objection_on_merit(worth, @generosity, price)
  }
}

// The highest price that the visitor would accept for a carpet that seems worth this much.
pub fn Visitor.most_for(self, worth: Worth, spent: Spent) -> Int {
  claim spent + result <= @budget and 100 * result <= worth * @generosity
  claim spent + result == @budget or 100 * (result + 1) > worth * @generosity

  min(@purse_after(spent), willing_price(worth, @generosity))
}

pub fn Refusal.is_honest(self, visitor: Visitor) -> Bool {
  visitor.objection_to(@worth, @price, @spent) == @objection
}

// All that one visitor has let slip.
pub data Notes {
  reactions: List<Reaction> = [],
  refusals: List<Refusal> = [],
  spent: Spent = 0,
  // Every buyer lets on whether that was their last dinar.
  is_spent_out: Bool = false,
}

pub Notes is Json

pub fn Notes.are_honest(self, visitor: Visitor) -> Bool {
  @reactions.all(reaction => reaction.is_honest(visitor))
    and @refusals.all(refusal => refusal.is_honest(visitor))
    and @spent <= visitor.budget
    and @is_spent_out == (@spent == visitor.budget)
}
