// A whole season. `Game.play` is the only way to change one, so its claims cover every move.
import json { Json }
import random { Rng }
import ./books { Books, Sale, capital }
import ./carpet { Carpet, Design, Price, Register, usual_tag }
import ./moves {
  is_allowed, is_booked, is_hosted, is_in_customer_book, is_on_calendar, is_supplied,
}
import ./premises { Premises }
import ./regulars { Hindrance, hindrance_after }
import ./visit { Visit }
import ./visitor { Visitor }
import ./workshops { Partner, Workshop, first_stock }

pub const season_weeks = 10
pub const visitors_a_week = 3

pub type Week = Int where 1 <= it <= season_weeks

// A regular who has been written to comes after the usual visitors.
pub type Turn = Int where 1 <= it <= visitors_a_week + 1

pub type Stage = showroom | workshops | season_over
pub Stage is Json

pub type Move =
  | unroll(serial: Int)
  | ask(serial: Int, price: Price)
  | say_goodbye
  | invite_back
  | carry_on
  | buy(Workshop, serial: Int)
  | commission(Workshop, Design)
  | add_loom(Workshop)
  | move_premises
  | sell_to_dealer(serial: Int)
  | write_to(person: Int)
  | cancel_letter
  | open_shop

pub type Game {
  seed: u32,
  register: Register,
  pub readonly week: Week = 1,
  pub readonly turn: Turn = 1,
  pub readonly stage: Stage = :showroom,
  // The visit that's under way, or else the last one.
  pub readonly visit: Visit,
  // This week's visit by someone who will be back, as next week's first visitor.
  pub readonly guest: Visit? = none,
  // The customer book: each regular's last visit, by their number as a person. They're taken out
  // as they come in, and only a pleasing sale puts them back.
  pub readonly regulars: Map<Int, Visit> = Map(),
  // The regular who has been written to, until they come.
  pub readonly letter: Int? = none,
  pub readonly books: Books,
  pub readonly premises: Premises = :stall,
  pub readonly partners: [Partner; 3],
}
  claim @stage == :showroom or not @visit.is_open()
  // All that's on the floor is the shop's to sell.
  claim if @visit.is_open() {
    every seen in @visit.shown { @books.in_stock(seen.carpet.serial)?.carpet == seen.carpet }
  }
  // A deal is in the books at exactly the price that was agreed, and with just its tip.
  claim if @visit.deal() is some(deal) {
    @books.entries.get(deal.carpet.serial)?.sale is some(sale)
      and (sale.price, sale.tip) == (deal.price, deal.tip)
  }
  // Everyone in the book has bought, and has money left.
  claim every person, last in @regulars {
    last.visitor.person == person
      and last.deal() is some(deal)
      and last.remembered.spent + deal.paid() < last.visitor.budget
  }
  // A letter is to someone in the book, and is never left over once the week's regular has come.
  claim if @letter is some(person) {
    @regulars.has(person) and (@stage == :workshops or @turn <= visitors_a_week)
  }
  // The workshops are always followed by another week, and the rack never overflows.
  claim @stage != :workshops or @week < season_weeks
  claim @books.entries.values().count(entry => entry.sale is none) <= @premises.rack_size
  // A move names a workshop, and has to reach the one whose prices were shown.
  claim every place, partner in @partners { Int(partner.workshop) == place }
  // The register has given out every serial that's in use, so its next one is new.
  claim every serial, _ in @books.entries { @register.has_given(serial) }
  claim every partner in @partners {
    every offer in partner.offers { @register.has_given(offer.serial) }
  }
  // An offer shares its serial with no other offer, and with a line only if that's its own.
  // allow(slow-guard): There are three workshops, with up to four offers each.
  claim every place, partner in @partners {
    every other in 0..place { partner.shares_no_offer_with(@partners[other]) }
  }
  claim every partner in @partners { partner.offers_each_once() }
  claim every partner in @partners {
    every offer in partner.offers {
      if @books.entries.get(offer.serial) is some(entry) { entry.carpet == offer }
    }
  }
  // Only so many carpets are made in a season, so there are enough names and signatures for all.
  claim every partner in @partners { partner.offers.size <= partner.looms + 1 }
  claim 0
    <= @register.last_serial
    <= most_carpets_a_week * @week + made_this_weekend(@stage, @partners)

pub Game is Json

// Each of the three workshops makes up to four offers and a commission. The first stock is smaller.
const most_carpets_a_week = 15

fn made_this_weekend(stage: Stage, partners: [Partner; 3]) -> Int {
  if stage != :workshops { return 0 }
  partners[0].carpets_made() + partners[1].carpets_made() + partners[2].carpets_made()
}

const first_stock_percent = 60

// A new season is, and every move keeps it so. It isn't asked of a save, whose names are only
// shown.
spec fn Game.is_named_by_register(self) -> Bool {
  (every _, entry in @books.entries { @register.has_named(entry.carpet) })
    and every partner in @partners {
      every offer in partner.offers { @register.has_named(offer) }
    }
}

// Strangers are numbered as they arrive, so the next is someone new.
pub spec fn Game.has_met(self, visitor: Visitor) -> Bool {
  visitor.person <= Int(@seed) + 3 * (@week - 1) + min(@turn, 3)
}

// The carpet is in the books or on offer.
pub spec fn Game.has_carpet(self, carpet: Carpet) -> Bool {
  (any _, entry in @books.entries { entry.carpet == carpet })
    or any partner in @partners { partner.offers.has(carpet) }
}

pub proof fn carpets_are_unique(game: Game, one: Carpet, other: Carpet) {
  require game.has_carpet(one) and game.has_carpet(other) and one != other
  claim one.serial != other.serial and 1 <= one.serial < 400 and 1 <= other.serial < 400
  claim if game.is_named_by_register() { one.name != other.name }

  if game.is_named_by_register() { carpet.names_differ(game.register, one, other) }
}

pub fn Game.new(seed: u32) -> Game {
  claim result.is_named_by_register()
  claim (result.week, result.turn, result.stage) == (1, 1, :showroom) and result.visit.is_open()
  claim result.guest is none and result.regulars.is_empty() and result.letter is none
  claim result.visit == Visit(result.visit.visitor) and result.has_met(result.visit.visitor)
  claim every _, entry in result.books.entries { entry.sale is none }
  claim result.books.entries.size == 12 and result.books.fortune() == capital

  var rng = random.new(seed), books = Books()
  var register = Register(edit rng)
  stock = first_stock(edit register, edit rng)
  for bought, piece in stock {
    invariant books.entries.size == bought
    invariant every serial, _ in books.entries { register.has_given(serial) }
    invariant every _, entry in books.entries { register.has_named(entry.carpet) }

    // Nothing is invested or sold, so the fortune is still the capital.
    invariant books.invested == 0 and every _, entry in books.entries { entry.sale is none }

    is_bought = books.buy(piece, piece.tag * first_stock_percent / 100)
    if not is_bought { panic("the capital doesn't cover the first stock") }
  }

  partners = [
    Partner { workshop: :camp },
    Partner { workshop: :family },
    Partner { workshop: :atelier },
  ]
  Game { seed, register, visit: Visit(stranger(seed, 1, 1, :stall)), books, partners }
}

// Chance comes from the season's seed, so reloading the page changes nobody's taste or purse.
fn stranger(seed: u32, week: Week, turn: Turn, premises: Premises) -> Visitor {
  claim result.person == Int(seed) + 3 * (week - 1) + turn

  arrival = (week - 1) * visitors_a_week + turn
  var rng = random.stream(seed, arrival)
  callings = premises.callings()
  Visitor.draw(edit rng, Int(seed) + arrival, callings[rng.below(callings.size)])
}

// The streams below zero are the weavers', since the visitors have those above.
fn Game.weavers_rng(self) -> Rng { random.stream(@seed, -@register.last_serial) }

// The claims marked "again" overlap moves.stet on purpose. They say what must never happen without
// going by it, so that a slip there can't excuse one here. The others add to it.
pub fn Game.play(edit self, move: Move) {
  // A move does just what moves.stet says, and one that isn't allowed changes nothing.
  claim if not is_allowed(old self, move) { identical(self, old self) }
  claim if is_allowed(old self, move) { is_booked(old self, move, self) }
  claim if is_allowed(old self, move) { is_hosted(old self, move, self) }
  claim if is_allowed(old self, move) { is_on_calendar(old self, move, self) }
  claim if is_allowed(old self, move) { is_in_customer_book(old self, move, self) }
  claim if is_allowed(old self, move) { is_supplied(old self, move, self) }
  claim never panics

  // Nothing that the shopkeeper does changes a visitor, or which strangers come.
  claim if (old @visit).is_open() { @visit.visitor == old @visit.visitor }
  claim @seed == old @seed and draws_strangers_by_seed(old self, self)
  claim brings_back_the_same_people(old self, self)  // Again.

  // A sale is recorded exactly, and for good.
  claim credits_new_sales(old self, self)
  claim @books.continues(old @books)  // Again.

  // Visitors buy only what they've seen, and never overspend.
  claim sells_only_as_agreed(old self, move, self)  // Again.
  claim charges_only_the_buyer(old self, self)      // Again, as a step that purses.stet needs.

  // No two carpets get one name.
  claim if (old self).is_named_by_register() { @is_named_by_register() }

  match (@stage, move) {
    (:showroom, :unroll(serial)) => @unroll(serial)
    (:showroom, :ask(serial, price)) => @ask(serial, price)
    (:showroom, :say_goodbye) => @visit.say_goodbye()
    (:showroom, :invite_back) => @invite_back()
    (:showroom, :carry_on) => @carry_on()
    (:workshops, :buy(workshop, serial)) => @buy(workshop, serial)
    (:workshops, :commission(workshop, design)) => @commission(workshop, design)
    (:workshops, :add_loom(workshop)) => @add_loom(workshop)
    (:workshops, :move_premises) => @move_premises()
    (:workshops, :sell_to_dealer(serial)) => @sell_to_dealer(serial)
    (:workshops, :write_to(person)) => if @regulars.has(person) { @letter = person }
    (:workshops, :cancel_letter) => @letter = none
    (:workshops, :open_shop) => @open_shop()
    else => {}
  }
}

// Who comes depends only on the seed, the calendar and the address, and so on no letter.
spec fn draws_strangers_by_seed(before: Game, after: Game) -> Bool {
  if has_someone_come(before, after)
      and after.turn <= 3
      and (after.turn > 1 or before.guest is none) {
    after.visit.visitor == stranger(after.seed, after.week, after.turn, after.premises)
  }
}

// A guest is the same when they come. A fourth visitor is the very person who was written to, and
// that uses up the letter.
spec fn brings_back_the_same_people(before: Game, after: Game) -> Bool {
  (if before.guest is some(guest) { after.guest == guest or after.visit.visitor == guest.visitor })
    and if has_someone_come(before, after) and after.turn == 4 {
      before.addressee()?.visitor == after.visit.visitor and after.letter is none
    }
}

spec fn has_someone_come(before: Game, after: Game) -> Bool {
  not before.visit.is_open() and after.visit.is_open()
}

// A new sale is recorded with its visit's credits. This isn't claimed of the books themselves,
// since a saved season keeps its credits as they were recorded.
spec fn credits_new_sales(before: Game, after: Game) -> Bool {
  every serial, entry in after.books.entries {
    if entry.sale is some(sale) and before.books.entries.get(serial)?.sale is none {
      if sale.buyer == :dealer {
        sale.credits.is_empty()
      } else {
        sale.credits == after.visit.credits()
      }
    }
  }
}

spec fn sells_only_as_agreed(before: Game, move: Move, after: Game) -> Bool {
  every serial, entry in after.books.entries {
    if entry.sale is some(sale) and before.books.entries.get(serial)?.sale is none {
      before.allows_sale(move, serial, sale)
    }
  }
}

// A carpet leaves only at the shopkeeper's word. A visitor has to have seen it, and to have the
// price that was named and any tip.
spec fn Game.allows_sale(self, move: Move, serial: Int, sale: Sale) -> Bool {
  match sale.buyer {
    :visitor(buyer) => move == :ask(serial, sale.price)
      and buyer == @visit.visitor
      and @visit.is_open()
      and @visit.has_seen(serial)
      and @visit.remembered.spent + sale.price + sale.tip <= buyer.budget
    :dealer => move == :sell_to_dealer(serial)
  }
}

// What someone has paid in all changes only by their own deal.
spec fn charges_only_the_buyer(before: Game, after: Game) -> Bool {
  every visitor: Visitor {
    is_buying = before.visit.is_open() and visitor == after.visit.visitor
    paid = if is_buying { after.visit.deal()?.paid() else 0 } else { 0 }
    after.books.paid_by(visitor) == before.books.paid_by(visitor) + paid
  }
}

fn Game.unroll(edit self, serial: Int) {
  if @books.in_stock(serial) is some(entry) { @visit.unroll(entry.carpet) }
}

fn Game.ask(edit self, serial: Int, price: Price) {
  if not @visit.is_open() { return }
  @visit.ask(serial, price)
  tip = @visit.deal()?.tip else return
  sale = Sale {
    week: @week,
    buyer: :visitor(@visit.visitor),
    price,
    tip,
    credits: @visit.credits(),
  }

  @books.sell(serial, sale)
  if @hindrance() is none { @regulars[@visit.visitor.person] = @visit }
}

// What keeps this visitor out of the customer book, as things stand.
pub fn Game.hindrance(self) -> Hindrance? { hindrance_after(@visit, @week == season_weeks) }

// One visitor a week can be asked back, but only on their first visit.
pub fn Game.can_invite_back(self) -> Bool {
  @visit.is_open()
    and not @visit.shown.is_empty()
    and not @visit.is_returning()
    and @guest is none
    and @week < season_weeks
}

fn Game.invite_back(edit self) {
  if not @can_invite_back() { return }
  @visit.invite_back()
  @guest = @visit
}

pub fn Game.visits_this_week(self) -> Turn {
  if @letter is none { max(visitors_a_week, @turn) } else { visitors_a_week + 1 }
}

// The last visit of the regular who has been written to.
pub fn Game.addressee(self) -> Visit? { @regulars.get(try @letter) }

// The last visits of those who are coming back next week, in the order that they'll come.
pub fn Game.coming_back(self) -> List<Visit> {
  [copy @guest, @addressee()].filter_map(last => last)
}

fn Game.carry_on(edit self) {
  proved require @stage == :showroom

  if @visit.is_open() { return }
  if @turn < visitors_a_week {
    @turn += 1
    @visit = Visit(stranger(@seed, @week, @turn, @premises))
  } else if @letter.take() is some(person) {
    last = @regulars.swap_remove(person) else panic("the letter is to a stranger")
    @turn += 1
    @visit = last.again()
  } else if @week < season_weeks {
    @stage = :workshops
    var rng = @weavers_rng()
    for place, edit partner in @partners {
      invariant @register.last_serial <= old @register.last_serial + 4 * place

      partner.start_week(edit @register, edit rng)
    }
  } else {
    @stage = :season_over
  }
}

fn Game.open_shop(edit self) {
  if @week == season_weeks { return }
  @week += 1
  @turn = 1
  @stage = :showroom
  @visit = @guest.take()?.again() else Visit(stranger(@seed, @week, @turn, @premises))
}

pub fn Game.has_room(self) -> Bool {
  claim result == (@books.entries.values().count(entry => entry.sale is none) < @premises.rack_size)

  @books.stock().size < @premises.rack_size
}

fn Game.buy(edit self, workshop: Workshop, serial: Int) {
  partner = @partners[Int(workshop)]
  offer = partner.offers.first_where(piece => piece.serial == serial) else return
  if @has_room() { _ = @books.buy(offer, partner.cost_of(offer)) }
}

// The very carpet that a commission would bring, if it were placed now.
pub fn Game.cartoon(self, design: Design) -> Carpet {
  claim never panics
  claim result.design == design and result.tag == usual_tag(design)
  claim not @books.entries.has(result.serial)

  var register = copy @register, rng = @weavers_rng()
  register.enter(design, rng.below(1_000_000))
}

fn Game.commission(edit self, workshop: Workshop, design: Design) {
  proved require @stage == :workshops

  partner = @partners[Int(workshop)]
  if partner.has_commission or not partner.can_weave(design) or not @has_room() { return }
  piece = @cartoon(design)
  if not @books.buy(piece, partner.commission_cost(design)) { return }
  _ = @register.enter(design, piece.seed)
  @partners[Int(workshop)].has_commission = true
}

fn Game.add_loom(edit self, workshop: Workshop) {
  proved require @stage == :workshops

  cost = @partners[Int(workshop)].next_loom_cost() else return
  var rng = @weavers_rng()
  if @books.invest(cost) { @partners[Int(workshop)].add_loom(edit @register, edit rng) }
}

fn Game.move_premises(edit self) {
  (next, lease) = @premises.next() else return
  if @books.invest(lease) { @premises = next }
}

// The dealer pays less than any workshop charges, so there's no living in buying just for him.
pub fn dealer_price(carpet: Carpet) -> Price {
  claim result == 1 or 100 * result <= 35 * carpet.tag
  claim 35 * carpet.tag < 100 * (result + 1)
  claim every partner: Partner { result <= partner.cost_of(carpet) }
  claim every partner: Partner {
    if carpet.tag == usual_tag(carpet.design) { result < partner.commission_cost(carpet.design) }
  }

  max(1, carpet.tag * 35 / 100)
}

fn Game.sell_to_dealer(edit self, serial: Int) {
  proved require @stage == :workshops

  entry = @books.in_stock(serial) else return
  @books.sell(serial, Sale { week: @week, buyer: :dealer, price: dealer_price(entry.carpet) })
}
