// What the shopkeeper can deduce. It works from the notes alone, and never sees the visitor.
import ./carpet { CarpetSize, Design, Dye, Pattern, Price, Weave }
import ./taste { Feature, Taste }
import ./tips { tip_due, tip_from }
import ./visitor { Calling, Generosity, Notes, Reaction, Refusal, Visitor, Worth }
import ./visitor { least_generosity, most_generosity, objection_on_merit, willing_price }
import ./worth { worth_at_home }

pub type Verdict = loved | possible | ruled_out

fn all_tastes() -> List<Taste> {
  claim every taste: Taste { result.has(taste) }

  Dye.all.flat_map(dye => Pattern.all.flat_map(pattern => tastes_for(dye, pattern)))
}

fn tastes_for(dye: Dye, pattern: Pattern) -> List<Taste> {
  claim every size: CarpetSize, weave: Weave { result.has(Taste { dye, pattern, size, weave }) }

  CarpetSize.all.flat_map(size => Weave.all.map(weave => Taste { dye, pattern, size, weave }))
}

// The tastes that would explain all of these reactions.
pub fn suspects(reactions: [Reaction]) -> List<Taste> {
  claim every taste: Taste {
    result.has(taste) == reactions.all(reaction => reaction.fits(taste))
  }

  all_tastes().filter(taste => reactions.all(reaction => reaction.fits(taste)))
}

pub fn verdict_on(tastes: [Taste], feature: Feature) -> Verdict {
  if not tastes.any(taste => taste.loves(feature)) { return :ruled_out }
  if tastes.all(taste => taste.loves(feature)) { :loved } else { :possible }
}

pub proof fn verdicts_are_true(visitor: Visitor, notes: Notes, feature: Feature) {
  require notes.are_honest(visitor)
  claim match verdict_on(suspects(notes.reactions), feature) {
    :loved => visitor.taste.loves(feature)
    :ruled_out => not visitor.taste.loves(feature)
    :possible => true
  }

  // The true taste is always among the suspects, so what holds of them all holds of it.
  prove suspects(notes.reactions).has(visitor.taste)
}

// A range that includes both of its ends.
pub data Bounds { least: Int, most: Int }

pub fn Bounds.has(self, value: Int) -> Bool { @least <= value <= @most }

// How many hearts a carpet could get, if the visitor has one of these tastes.
pub fn hearts_bounds(tastes: [Taste], design: Design) -> Bounds {
  claim every taste in tastes { result.has(taste.hearts_for(design)) }
  claim 0 <= result.least <= result.most <= 4

  hearts = tastes.map(taste => taste.hearts_for(design))
  Bounds { least: hearts.min() else 0, most: hearts.max() else 4 }
}

// What a carpet with this design and tag could be worth at home, to someone with one of these
// tastes.
pub fn home_worth_bounds(tastes: [Taste], design: Design, tag: Price) -> Bounds {
  claim every taste in tastes { result.has(worth_at_home(tag, taste.hearts_for(design))) }

  hearts = hearts_bounds(tastes, design)
  Bounds { least: worth_at_home(tag, hearts.least), most: worth_at_home(tag, hearts.most) }
}

// Takes in that the purse held at least this sum, or else that it held less.
fn Bounds.learn(edit self, sum: Size, is_affordable: Bool) {
  if is_affordable { @least = max(@least, sum) } else { @most = min(@most, sum - 1) }
}

// What the visitor has left. Everything is first read as news of the purse that they first came
// with.
pub fn purse_bounds(calling: Calling, notes: Notes) -> Bounds {
  claim every visitor: Visitor {
    if visitor.calling == calling and notes.are_honest(visitor) {
      result.has(visitor.budget - notes.spent)
    }
  }

  claim result.least >= if notes.is_spent_out { 0 } else { 1 }

  var purse = Bounds { least: calling.least_budget, most: calling.most_budget }
  for seen in notes.reactions {
    purse.learn(seen.spent + seen.carpet.tag, seen.can_afford_tag)
  }

  for refusal in notes.refusals {
    purse.learn(refusal.spent + refusal.price, refusal.objection != :beyond_purse)
  }

  purse.learn(notes.spent, true)
  purse.learn(notes.spent + 1, not notes.is_spent_out)
  Bounds { least: purse.least - notes.spent, most: purse.most - notes.spent }
}

fn could_refuse(refusals: [Refusal], generosity: Generosity) -> Bool {
  refusals.all(refusal => {
    refusal.objection == :beyond_purse
      or refusal.objection == objection_on_merit(refusal.worth, generosity, refusal.price)
  })
}

fn generosity_bounds(refusals: [Refusal]) -> Bounds {
  claim every generosity: Generosity {
    if could_refuse(refusals, generosity) { result.has(generosity) }
  }

  claim least_generosity <= result.least <= result.most <= most_generosity

  var least: Generosity = least_generosity, most: Generosity = most_generosity
  while least < most and not could_refuse(refusals, least) { least += 1 }
  while least < most and not could_refuse(refusals, most) { most -= 1 }
  Bounds { least, most }
}

// Where the visitor's limit lies, for a carpet that seems worth this much.
pub fn price_bounds(calling: Calling, notes: Notes, worth: Worth) -> Bounds {
  purse = purse_bounds(calling, notes)
  generosity = generosity_bounds(notes.refusals)
  Bounds {
    least: min(purse.least, willing_price(worth, generosity.least)),
    most: min(purse.most, willing_price(worth, generosity.most)),
  }
}

// A price that the notebook calls safe is accepted, and one that it calls hopeless is refused.
pub proof fn price_bounds_are_true(visitor: Visitor, notes: Notes, worth: Worth) {
  require notes.are_honest(visitor)
  claim price_bounds(visitor.calling, notes, worth).has(visitor.most_for(worth, notes.spent))
}

// What the visitor would tip, if they bought a carpet that they've seen at this price.
pub fn tip_bounds(calling: Calling, notes: Notes, seen: Reaction, price: Price) -> Bounds {
  claim every visitor: Visitor {
    if visitor.calling == calling and notes.are_honest(visitor) and seen.is_honest(visitor) {
      hearts = visitor.taste.hearts_for(seen.carpet.design)
      result.has(tip_due(visitor.budget - notes.spent, seen.carpet.tag, hearts, price))
    }
  }

  purse = purse_bounds(calling, notes)
  Bounds {
    least: tip_from(purse.least, seen.carpet.tag, seen.hearts, price),
    most: tip_from(purse.most, seen.carpet.tag, seen.hearts, price),
  }
}
