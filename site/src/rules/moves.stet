// When each move is allowed, and what it then has to do. `Game.play` is proved to keep to this.
// Each price here comes from the same function as the one on the move's button.
import ./books { Books, Entry, Sale }
import ./carpet { Carpet, Price }
import ./game { Game, Move, dealer_price }
import ./visit { Deal, Visit }
import ./workshops { Partner, Workshop }

pub spec fn is_allowed(game: Game, move: Move) -> Bool {
  visit = game.visit
  is_weekend = game.stage == :workshops
  match move {
    :unroll(serial) => visit.can_unroll(serial) and game.books.in_stock(serial) is not none
    :ask(serial, _) => visit.is_open() and visit.position_of(serial) is not none
    :say_goodbye => visit.is_open()
    :invite_back => visit.is_open()
      and visit.shown.size > 0
      and visit.remembered.reactions.size == 0
      and game.guest is none
      and game.week < 10
    :carry_on => game.stage == :showroom and not visit.is_open()
    :buy(workshop, serial) => is_weekend
      and not game.books.entries.has(serial)
      and offer_at(game, workshop, serial) is some(offer)
      and can_stock(game, partner_at(game, workshop).cost_of(offer))
    :commission(workshop, design) => is_weekend
      and not partner_at(game, workshop).has_commission
      and partner_at(game, workshop).can_weave(design)
      and can_stock(game, partner_at(game, workshop).commission_cost(design))
    :add_loom(workshop) => is_weekend
      and partner_at(game, workshop).next_loom_cost() is some(cost)
      and cost <= game.books.cash
    :move_premises =>
      is_weekend and game.premises.next() is some((_, lease)) and lease <= game.books.cash
    :sell_to_dealer(serial) => is_weekend and game.books.in_stock(serial) is not none
    :open_shop => is_weekend
  }
}

spec fn partner_at(game: Game, workshop: Workshop) -> Partner { game.partners[Int(workshop)] }

spec fn offer_at(game: Game, workshop: Workshop, serial: Int) -> Carpet? {
  partner_at(game, workshop).offers.first_where(offer => offer.serial == serial)
}

spec fn can_stock(game: Game, cost: Price) -> Bool { game.has_room() and cost <= game.books.cash }

// The one line or investment that an allowed move puts in the books, and nothing else.
pub spec fn is_booked(before: Game, move: Move, after: Game) -> Bool {
  (was, now) = (before.books, after.books)
  match move {
    :buy(workshop, serial) => offer_at(before, workshop, serial) is some(offer)
      and has_bought(was, now, offer, partner_at(before, workshop).cost_of(offer))
    :commission(workshop, design) => has_bought(
      was,
      now,
      before.cartoon(design),
      partner_at(before, workshop).commission_cost(design),
    )
    :sell_to_dealer(serial) => was.entries.get(serial) is some(entry)
      and has_sold(was, now, serial, Sale {
        week: before.week,
        buyer: :dealer,
        price: dealer_price(entry.carpet),
      })
    :ask(serial, price) if is_within_limit(before.visit, serial, price) => now.entries.get(
      serial
    )?.sale is some(sale)
      and (sale.week, sale.buyer, sale.price)
        == (before.week, :visitor(before.visit.visitor), price)
      and has_sold(was, now, serial, sale)
    :add_loom(workshop) =>
      partner_at(before, workshop).next_loom_cost() is some(cost) and has_invested(was, now, cost)
    :move_premises => before.premises.next() is some((_, lease)) and has_invested(was, now, lease)
    else => identical(now, was)
  }
}

spec fn is_within_limit(visit: Visit, serial: Int, price: Price) -> Bool {
  visit.position_of(serial) is some(at)
    and price <= visit.visitor.most_for(visit.appraisal(at).worth())
}

spec fn has_bought(was: Books, now: Books, carpet: Carpet, cost: Price) -> Bool {
  has_written(was, now, Entry { carpet, cost }) and now.cash == was.cash - cost
}

spec fn has_sold(was: Books, now: Books, serial: Int, sale: Sale) -> Bool {
  was.entries.get(serial) is some(entry)
    and has_written(was, now, Entry { ..entry, sale })
    and now.cash == was.cash + sale.price
}

spec fn has_written(was: Books, now: Books, line: Entry) -> Bool {
  now.invested == was.invested
    and now.entries.get(line.carpet.serial) == line
    and every serial: Int {
      serial == line.carpet.serial or now.entries.get(serial) == was.entries.get(serial)
    }
}

spec fn has_invested(was: Books, now: Books, sum: Price) -> Bool {
  identical(now.entries, was.entries)
    and now.invested == was.invested + sum
    and now.cash == was.cash - sum
}
