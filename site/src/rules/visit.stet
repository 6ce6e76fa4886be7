// One visit, from the first carpet to the sale or the goodbye.
import json { Json }
import ./carpet { Carpet, Price }
import ./taste { features_of }
import ./tips { Tip, tip_due, tip_from }
import ./visitor { Notes, Reaction, Refusal, Visitor, Worth, willing_price }
import ./worth { Appraisal, appraise }

// A visitor walks out on refusing this many prices.
pub const patience = 3

pub data Deal { carpet: Carpet, price: Price, tip: Tip = 0 }
pub Deal is Json

// All that leaves the buyer's purse.
pub fn Deal.paid(self) -> Int { @price + @tip }

pub type Outcome = sold(Deal) | said_goodbye | walked_out | invited_back
pub Outcome is Json

pub type Visit {
  pub readonly visitor: Visitor,
  // What was learned and paid on earlier visits, if they were asked to come back.
  pub readonly remembered: Notes = Notes {},
  pub readonly shown: List<Reaction> = [],
  pub readonly refusals: List<Refusal> = [],
  pub readonly outcome: Outcome? = none,
}
  // The tea runs out, and so does patience.
  claim @shown.size <= @visitor.cups
  claim @refusals.size < patience or (@refusals.size == patience and @outcome == :walked_out)
  // Whatever the visitor says is true.
  claim @remembered.are_honest(@visitor)
  claim every reaction in @shown { reaction.is_honest(@visitor) }
  claim every refusal in @refusals { refusal.is_honest(@visitor) }
  // What they say of money goes by the purse that they've brought today.
  claim every reaction in @shown { reaction.spent == @remembered.spent }
  claim every refusal in @refusals { refusal.spent == @remembered.spent }
  // Visitors buy only carpets that they have seen, and never overspend, even to tip.
  claim if @outcome is some(:sold(deal)) {
    @remembered.spent + deal.paid() <= @visitor.budget
      and @shown.any(seen => seen.carpet == deal.carpet)
  }

pub Visit is Json

pub fn Visit.new(visitor: Visitor) -> Visit { Visit { visitor } }

// The same person, with what's left of their purse, a fresh pot of tea and a bare floor.
pub fn Visit.again(self) -> Visit {
  claim result.visitor == @visitor and result.remembered == @notes()
  claim result.is_open() and result.shown.is_empty() and result.refusals.is_empty()

  Visit { visitor: @visitor, remembered: @notes() }
}

pub fn Visit.is_returning(self) -> Bool { not @remembered.reactions.is_empty() }

// They've bought before, and were pleased.
pub fn Visit.is_by_regular(self) -> Bool { @remembered.spent > 0 }

// What the visitor has brought today, before any deal.
pub fn Visit.purse(self) -> Int { @visitor.purse_after(@remembered.spent) }

pub fn Visit.is_open(self) -> Bool { @outcome is none }

pub fn Visit.cups_left(self) -> Int { @visitor.cups - @shown.size }

pub fn Visit.has_seen(self, serial: Int) -> Bool {
  @shown.any(seen => seen.carpet.serial == serial)
}

pub fn Visit.position_of(self, serial: Int) -> Size? {
  claim (result is none) == every seen in @shown { seen.carpet.serial != serial }
  claim if result is some(at) { at < @shown.size and @shown[at].carpet.serial == serial }

  @shown.find_where(seen => seen.carpet.serial == serial)
}

pub fn Visit.deal(self) -> Deal? {
  if @outcome is some(:sold(deal)) { deal } else { none }
}

pub fn Visit.notes(self) -> Notes {
  claim result.are_honest(@visitor)

  // Nothing that the visitor said is left out.
  claim result.reactions == @remembered.reactions + @shown
  claim result.refusals == @remembered.refusals + @refusals
  claim result.spent == @remembered.spent + (@deal()?.paid() else 0)

  spent = @remembered.spent + (@deal()?.paid() else 0)
  Notes {
    reactions: @remembered.reactions + @shown,
    refusals: @remembered.refusals + @refusals,
    spent,
    is_spent_out: spent == @visitor.budget,
  }
}

// The highest price that the visitor would accept today, for a carpet that seems worth this much.
pub fn Visit.most_for(self, worth: Worth) -> Int {
  claim result
    == min(@visitor.budget - @remembered.spent, willing_price(worth, @visitor.generosity))

  @visitor.most_for(worth, @remembered.spent)
}

// A carpet's worth is settled as it's unrolled, so later ones don't change it.
pub fn Visit.appraisal(self, position: Size) -> Appraisal {
  require position < @shown.size
  claim never panics

  // It goes by the hearts that this visitor really has for it, and by just the carpets before it.
  spec piece = @shown[position].carpet
  claim result == appraise(@shown[..position], piece, @visitor.taste.hearts_for(piece.design))

  appraise(@shown[..position], @shown[position].carpet, @shown[position].hearts)
}

pub fn Visit.can_unroll(self, serial: Int) -> Bool {
  spec is_new = every seen in @shown { seen.carpet.serial != serial }
  claim result == (@outcome is none and @shown.size < @visitor.cups and is_new)

  @is_open() and @cups_left() > 0 and not @has_seen(serial)
}

pub fn Visit.unroll(edit self, carpet: Carpet) {
  claim identical(self, Visit { ..old self, shown: @shown })
  claim if (old self).can_unroll(carpet.serial) {
    @shown.size == old @shown.size + 1
      and @shown[..old @shown.size] == old @shown
      and @shown.last()?.carpet == carpet
      and features_of(carpet.design).has(@shown[old @shown.size].remark.feature)
      and (@shown[old @shown.size].hearts < 4 or @shown[old @shown.size].remark.is_praise)
  } else {
    @shown == old @shown
  }

  if not @can_unroll(carpet.serial) { return }
  @shown.push(@visitor.react_to(carpet, @notes().reactions, @remembered.spent))
}

// This goes by the visitor's true hearts, and by the purse that they've brought today.
pub spec fn Visit.tip_due_for(self, carpet: Carpet, price: Price) -> Int {
  purse = @visitor.budget - @remembered.spent
  tip_due(purse, carpet.tag, @visitor.taste.hearts_for(carpet.design), price)
}

// Asks a price for a carpet that's on the floor.
pub fn Visit.ask(edit self, serial: Int, price: Price) {
  claim @visitor == old @visitor and @shown == old @shown and @remembered == old @remembered
  claim if (old self).is_open() and @position_of(serial) is some(position) {
    if price <= @most_for(@appraisal(position).worth()) {
      @deal() is some(deal)
        and (deal.carpet, deal.price) == (@shown[position].carpet, price)
        and deal.tip == @tip_due_for(deal.carpet, price)
    } else {
      @deal() is none
    }
  } else {
    identical(self, old self)
  }

  // A refusal is noted for the very price that was named, and only the last allowed ends the visit.
  claim if (old self).is_open() and @deal() is none and @position_of(serial) is some(position) {
    @refusals.last() is some(refusal)
      and @refusals == old @refusals + [refusal]
      and (refusal.serial, refusal.price) == (serial, price)
      and refusal.worth == @appraisal(position).worth()
      and @is_open() == (@refusals.size < 3)
  }

  if not @is_open() { return }
  position = @position_of(serial) else return
  worth = @appraisal(position).worth()
  spent = @remembered.spent
  if @visitor.objection_to(worth, price, spent) is some(objection) {
    @refusals.push(Refusal { serial, worth, price, objection, spent })
    if @refusals.size == patience { @outcome = :walked_out }
  } else {
    seen = @shown[position]
    tip = tip_from(@purse(), seen.carpet.tag, seen.hearts, price)
    @outcome = :sold(Deal { carpet: seen.carpet, price, tip })
  }
}

pub fn Visit.say_goodbye(edit self) {
  claim identical(self, Visit { ..old self, outcome: old @outcome else :said_goodbye })

  if @is_open() { @outcome = :said_goodbye }
}

pub fn Visit.invite_back(edit self) {
  claim identical(self, Visit { ..old self, outcome: old @outcome else :invited_back })

  if @is_open() { @outcome = :invited_back }
}

// The most that the visitor would have paid for the carpet that they bought.
pub fn Visit.limit_for_deal(self) -> Int? {
  position = try @position_of((try @deal()).carpet.serial)
  @most_for(@appraisal(position).worth())
}

// The part of a sale's price that the visitor paid only because of an earlier carpet.
pub data Credit { helper: Carpet, role: Role, dinars: Int }
pub Credit is Json

// Which of an appraisal's sways earned a credit.
pub type Role = anchor | foil
pub Role is Json

pub spec fn credited_to(credits: [Credit], serial: Int) -> Int {
  credits.sum(credit => if credit.helper.serial == serial { credit.dinars } else { 0 })
}

// The sum of the reckoning's lines that name this carpet.
spec fn lines_naming(appraisal: Appraisal, serial: Int) -> Int {
  [appraisal.anchor, appraisal.foil, appraisal.spoiler].sum(
    line => if line?.source.serial == serial { appraisal.dinars(line) } else { 0 }
  )
}

// The anchor gets what would have been lost without what's left of its line, and the foil gets what
// would have been lost on top of that without what's left of its own.
pub fn Visit.credits(self) -> List<Credit> {
  claim every credit in result { 0 < credit.dinars <= (@deal()?.price else 0) }
  claim result.sum(credit => credit.dinars) <= (@deal()?.price else 0)
  claim if @deal() is some(sold) and @position_of(sold.carpet.serial) is some(place) {
    every serial: Int {
      credited = credited_to(result, serial)
      added = max(0, lines_naming(@appraisal(place), serial))

      // No carpet gets more than it added on balance. It gets all of that if the price is the most
      // that the sold one's worth allows, and is no less than that worth.
      worth = @appraisal(place).worth()
      needs_every_line = sold.price >= max(worth, willing_price(worth, @visitor.generosity))
      credited <= added and (if needs_every_line { credited == added })
    }
  }

  deal = @deal() else return []
  position = @position_of(deal.carpet.serial) else panic("a carpet was sold unseen")
  appraisal = @appraisal(position)

  worth = appraisal.worth()
  anchor_left = appraisal.anchor_left()
  foil_left = appraisal.foil_left()
  without_anchor = @most_for(worth - anchor_left)
  without_either = @most_for(worth - anchor_left - foil_left)

  // A generous visitor's limit falls by more than a line, but no carpet gets that excess.
  for_anchor = min(anchor_left, max(0, deal.price - without_anchor))
  for_foil = min(foil_left, max(0, deal.price - for_anchor - without_either))
  prove if deal.price >= max(worth, willing_price(worth, @visitor.generosity)) {
    for_anchor == anchor_left and for_foil == foil_left
  }

  var credits = List<Credit>()
  if for_anchor > 0 and appraisal.anchor is some(sway) {
    credits.push(Credit { helper: sway.source, role: :anchor, dinars: for_anchor })
  }

  if for_foil > 0 and appraisal.foil is some(sway) {
    credits.push(Credit { helper: sway.source, role: :foil, dinars: for_foil })
  }

  credits
}
