// When each move is allowed, and what it then has to do. `Game.play` is proved to keep to this.
// Each price here comes from the same function as the one on the move's button.
import ./books { Books, Entry, Sale }
import ./carpet { Carpet, Design, Price }
import ./game { Game, Move, Stage, dealer_price }
import ./premises { Premises }
import ./taste { Taste }
import ./visit { Visit }
import ./workshops { Partner, Workshop }

pub spec fn is_allowed(game: Game, move: Move) -> Bool {
  visit = game.visit
  is_weekend = game.stage == :workshops
  match move {
    :unroll(serial) => visit.can_unroll(serial) and game.books.in_stock(serial) is not none
    :ask(serial, _) => visit.is_open() and visit.position_of(serial) is not none
    :say_goodbye => visit.is_open()
    :invite_back => visit.is_open()
      and visit.shown.size > 0
      and visit.remembered.reactions.size == 0
      and game.guest is none
      and game.week < 10
    :carry_on => game.stage == :showroom and not visit.is_open()
    :buy(workshop, serial) => is_weekend
      and not game.books.entries.has(serial)
      and offer_at(game, workshop, serial) is some(offer)
      and can_stock(game, partner_at(game, workshop).cost_of(offer))
    :commission(workshop, design) => is_weekend
      and not partner_at(game, workshop).has_commission
      and partner_at(game, workshop).can_weave(design)
      and can_stock(game, partner_at(game, workshop).commission_cost(design))
    :add_loom(workshop) => is_weekend
      and partner_at(game, workshop).next_loom_cost() is some(cost)
      and cost <= game.books.cash
    :move_premises =>
      is_weekend and game.premises.next() is some((_, lease)) and lease <= game.books.cash
    :sell_to_dealer(serial) => is_weekend and game.books.in_stock(serial) is not none
    :write_to(person) => is_weekend and game.regulars.has(person)
    :cancel_letter | :open_shop => is_weekend
  }
}

spec fn partner_at(game: Game, workshop: Workshop) -> Partner { game.partners[Int(workshop)] }

spec fn offer_at(game: Game, workshop: Workshop, serial: Int) -> Carpet? {
  partner_at(game, workshop).offers.first_where(offer => offer.serial == serial)
}

spec fn can_stock(game: Game, cost: Price) -> Bool { game.has_room() and cost <= game.books.cash }

// Whatever a guest loves, and however few looms there are, a workshop will weave it. Only the rack,
// the cash or that week's commission can stand in the way.
pub proof fn every_dream_can_be_ordered(game: Game, taste: Taste) {
  require game.stage == :workshops
  claim any partner in game.partners {
    any design: Design {
      taste.hearts_for(design) == 4
        and partner.can_weave(design)
        and is_allowed(game, :commission(partner.workshop, design))
          == (not partner.has_commission and can_stock(game, partner.commission_cost(design)))
    }
  }

  dream = Design {
    field: taste.dye,
    border: if taste.dye == :madder { :indigo } else { :madder },
    pattern: taste.pattern,
    size: taste.size,
    weave: taste.weave,
  }

  prove taste.hearts_for(dream) == 4
  prove any partner in game.partners { partner.can_weave(dream) }
}

// The one line or investment that an allowed move puts in the books, and nothing else.
pub spec fn is_booked(before: Game, move: Move, after: Game) -> Bool {
  (was, now) = (before.books, after.books)
  match move {
    :buy(workshop, serial) => offer_at(before, workshop, serial) is some(offer)
      and has_bought(was, now, offer, partner_at(before, workshop).cost_of(offer))
    :commission(workshop, design) => has_bought(
      was,
      now,
      before.cartoon(design),
      partner_at(before, workshop).commission_cost(design),
    )
    :sell_to_dealer(serial) => was.entries.get(serial) is some(entry)
      and has_sold(was, now, serial, Sale {
        week: before.week,
        buyer: :dealer,
        price: dealer_price(entry.carpet),
      })
    :ask(serial, price) if is_within_limit(before.visit, serial, price) => now.entries.get(
      serial
    )?.sale is some(sale)
      and (sale.week, sale.buyer, sale.price)
        == (before.week, :visitor(before.visit.visitor), price)
      and was.entries.get(serial) is some(sold)
      and sale.tip == before.visit.tip_due_for(sold.carpet, price)
      and has_sold(was, now, serial, sale)
    :add_loom(workshop) =>
      partner_at(before, workshop).next_loom_cost() is some(cost) and has_invested(was, now, cost)
    :move_premises => before.premises.next() is some((_, lease)) and has_invested(was, now, lease)
    else => identical(now, was)
  }
}

spec fn is_within_limit(visit: Visit, serial: Int, price: Price) -> Bool {
  visit.position_of(serial) is some(at) and price <= visit.most_for(visit.appraisal(at).worth())
}

spec fn has_bought(was: Books, now: Books, carpet: Carpet, cost: Price) -> Bool {
  has_written(was, now, Entry { carpet, cost }) and now.cash == was.cash - cost
}

spec fn has_sold(was: Books, now: Books, serial: Int, sale: Sale) -> Bool {
  was.entries.get(serial) is some(entry)
    and has_written(was, now, Entry { ..entry, sale })
    and now.cash == was.cash + sale.price + sale.tip
}

spec fn has_written(was: Books, now: Books, line: Entry) -> Bool {
  now.invested == was.invested
    and now.entries.get(line.carpet.serial) == line
    and every serial: Int {
      serial == line.carpet.serial or now.entries.get(serial) == was.entries.get(serial)
    }
}

spec fn has_invested(was: Books, now: Books, sum: Price) -> Bool {
  identical(now.entries, was.entries)
    and now.invested == was.invested + sum
    and now.cash == was.cash - sum
}

// What an allowed move does to the visit, and to whoever has been asked back.
pub spec fn is_hosted(before: Game, move: Move, after: Game) -> Bool {
  (was, now) = (before.visit, after.visit)
  guest = match move {
    :invite_back => some(now)
    :open_shop => none
    else => before.guest
  }

  after.guest == guest and match move {
    :unroll(serial) => now.is_open()
      and now.shown.last() is some(seen)
      and now.shown == was.shown + [seen]
      and seen.carpet == before.books.in_stock(serial)?.carpet
      and (seen.hearts < 4 or seen.remark.is_praise)
      and (now.remembered, now.refusals) == (was.remembered, was.refusals)
    :ask(serial, price) => (now.remembered, now.shown) == (was.remembered, was.shown)
      and if is_within_limit(was, serial, price) {
        now.deal() is some(deal) and (deal.carpet.serial, deal.price) == (serial, price)
      } else {
        now.refusals.last() is some(refusal)
          and now.refusals == was.refusals + [refusal]
          and (refusal.serial, refusal.price) == (serial, price)
          and now.deal() is none
          and now.is_open() == (now.refusals.size < 3)
      }
    :say_goodbye => now.outcome == :said_goodbye and has_same_notes(was, now)
    :invite_back => now.outcome == :invited_back and has_same_notes(was, now)
    :carry_on if before.turn < 3 => is_stranger(now, before.premises)
    :carry_on if before.letter is some(person) => before.regulars.get(person)?.again() == now
    :open_shop => if before.guest is some(invited) {
      now == invited.again()
    } else {
      is_stranger(now, before.premises)
    }
    else => now == was
  }
}

spec fn has_same_notes(was: Visit, now: Visit) -> Bool {
  (now.remembered, now.shown, now.refusals) == (was.remembered, was.shown, was.refusals)
}

spec fn is_stranger(visit: Visit, premises: Premises) -> Bool {
  visit == Visit(visit.visitor) and premises.callings().has(visit.visitor.calling)
}

// What an allowed move does to the customer book, and to the letter. Everyone else in it waits,
// with their notes as they were.
pub spec fn is_in_customer_book(before: Game, move: Move, after: Game) -> Bool {
  is_answered = move == :carry_on and before.turn == 3
  letter = match move {
    :write_to(person) => some(person)
    :cancel_letter => none
    else => if is_answered { none } else { before.letter }
  }

  joins = move is :ask(_, _) and before.week < 10 and is_pleased_with_money_left(after.visit)
  after.letter == letter and every person: Int {
    after.regulars.get(person)
      == if joins and person == before.visit.visitor.person {
        some(after.visit)
      } else if is_answered and before.letter == person {
        none
      } else {
        before.regulars.get(person)
      }
  }
}

spec fn is_pleased_with_money_left(visit: Visit) -> Bool {
  deal = visit.deal() else return false
  hearts = visit.visitor.taste.hearts_for(deal.carpet.design)
  hearts >= 2
    and 100 * deal.price <= deal.carpet.tag * [25, 55, 100, 155, 220][hearts]
    and visit.remembered.spent + deal.price + deal.tip < visit.visitor.budget
}

// A season is ten weeks of three visits, or four after a letter, with the workshops in between.
pub spec fn is_on_calendar(before: Game, move: Move, after: Game) -> Bool {
  (week, turn) = (before.week, before.turn)
  match move {
    :carry_on if turn < 3 or before.letter is not none =>
      (after.week, after.stage) == (week, :showroom) and after.turn == turn + 1
    :carry_on => (after.week, after.turn) == (week, turn)
      and after.stage == (if week < 10 { Stage.workshops } else { Stage.season_over })
    :open_shop => after.week == week + 1 and (after.turn, after.stage) == (1, :showroom)
    else => (after.week, after.turn, after.stage) == (week, turn, before.stage)
  }
}

// The shop gets the address or the loom that it paid for, and nothing that it didn't.
pub spec fn is_supplied(before: Game, move: Move, after: Game) -> Bool {
  premises = if move == :move_premises { before.premises.next()?.0 } else { some(before.premises) }
  after.premises == premises and every place in 0..3 {
    (was, now) = (before.partners[place], after.partners[place])
    match move {
      :carry_on if after.stage == :workshops =>
        now.looms == was.looms and now.offers.size == now.looms + 1 and not now.has_commission
      :add_loom(workshop) if workshop == was.workshop => now.looms == was.looms + 1
        and now.offers.last() is some(offer)
        and now.offers == was.offers + [offer]
        and now.has_commission == was.has_commission
      :commission(workshop, _) if workshop == was.workshop => now
        == Partner { ..was, has_commission: true }
      else => now == was
    }
  }
}
