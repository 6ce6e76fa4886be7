// The shop's cash, and a line for every carpet that it has ever owned.
import json { Json }
import ./carpet { Carpet, Price }
import ./regulars { is_pleasing }
import ./tips { Tip }
import ./visit { Credit, credited_to }
import ./visitor { Visitor }

// What the shop starts with, before it pays for its first stock.
pub const capital = 1400

pub type Buyer = visitor(Visitor) | dealer
pub Buyer is Json

pub data Sale { week: Int, buyer: Buyer, price: Price, tip: Tip = 0, credits: List<Credit> = [] }
pub Sale is Json

fn Sale.covers_each_credit(self) -> Bool { @credits.all(credit => 0 < credit.dinars <= @price) }

// Only a delighted buyer tips, and never more than a tenth of the price. It may be less, since a
// purse can run short, and sales that were saved before there were tips have none.
fn Sale.has_fair_tip(self, carpet: Carpet) -> Bool {
  :visitor(buyer) = @buyer else return @tip == 0
  hearts = buyer.taste.hearts_for(carpet.design)
  @tip == 0 or (hearts >= 3 and is_pleasing(carpet.tag, hearts, @price) and 10 * @tip <= @price)
}

pub data Entry { carpet: Carpet, cost: Price, sale: Sale? = none }
pub Entry is Json

pub fn Entry.takings(self) -> Int { @sale?.price else 0 }

pub fn Entry.tip(self) -> Tip { @sale?.tip else 0 }

// What the carpet would make at this price. A loss is below zero, and a tip is no part of it.
pub fn Entry.profit_at(self, price: Price) -> Int { price - @cost }

// What the carpet made, if it's been sold.
pub fn Entry.profit(self) -> Int? {
  claim (result is none) == (@sale is none) and (result else 0) == @profit_due()

  @sale.map(sale => @profit_at(sale.price))
}

// The same rule for the claims to go by, with nothing for a carpet that's still on the rack.
spec fn Entry.profit_due(self) -> Int {
  if @sale is some(sale) { sale.price - @cost } else { 0 }
}

fn Entry.cash_flow(self) -> Int { @takings() + @tip() - @cost }

pub type Books {
  pub readonly cash: Int = capital,
  // What has gone into looms and premises.
  pub readonly invested: Int = 0,
  pub readonly entries: Map<Int, Entry> = Map(),
}
  // Every dinar is accounted for, and the shop is never in debt.
  claim @cash == capital - @invested + @entries.values().sum(entry => entry.cash_flow())
  claim @cash >= 0 and @invested >= 0
  // No two lines are for the same carpet.
  claim every serial, entry in @entries { entry.carpet.serial == serial }
  claim every _, entry in @entries {
    if entry.sale is some(sale) { sale.covers_each_credit() }
  }
  claim every _, entry in @entries {
    if entry.sale is some(sale) { sale.has_fair_tip(entry.carpet) }
  }

pub Books is Json

pub fn Books.new() -> Books { Books {} }

// No line has gone, no cost has changed, and no sale has been changed or made twice.
pub spec fn Books.continues(self, earlier: Books) -> Bool {
  every serial, before in earlier.entries {
    @entries.get(serial) is some(now)
      and now.carpet == before.carpet
      and now.cost == before.cost
      and (before.sale is none or now.sale == before.sale)
  }
}

// A Game's claims keep a line for every carpet that's on the floor or in a deal.
pub fn Books.entry_for(self, carpet: Carpet) -> Entry {
  @entries.get(carpet.serial) else panic("the shop has never owned this carpet")
}

pub fn Books.in_stock(self, serial: Int) -> Entry? {
  claim result == if @entries.get(serial)?.sale is none { @entries.get(serial) } else { none }

  entry = try @entries.get(serial)
  if entry.sale is none { entry } else { none }
}

pub fn Books.buy(edit self, carpet: Carpet, cost: Price) -> Bool {
  claim result == (cost <= old @cash and not (old @entries).has(carpet.serial))
  claim if result {
    @entries.get(carpet.serial) == Entry { carpet, cost } and @cash == old @cash - cost
  } else {
    identical(self, old self)
  }

  claim @continues(old self)

  if cost > @cash or @entries.has(carpet.serial) { return false }
  @entries[carpet.serial] = Entry { carpet, cost }
  @cash -= cost
  true
}

pub fn Books.sell(edit self, serial: Int, sale: Sale) {
  proved require sale.covers_each_credit()
  proved require if @in_stock(serial) is some(entry) { sale.has_fair_tip(entry.carpet) }
  claim if (old self).in_stock(serial) is some(entry) {
    @entries.get(serial) == Entry { ..entry, sale } and @cash == old @cash + sale.price + sale.tip
  } else {
    identical(self, old self)
  }

  claim @continues(old self)
  claim every visitor: Visitor {
    is_theirs = (old self).in_stock(serial) is not none and sale.buyer == :visitor(visitor)
    @paid_by(visitor)
      == (old self).paid_by(visitor) + if is_theirs { sale.price + sale.tip } else { 0 }
  }

  entry = @in_stock(serial) else return
  @entries[serial] = Entry { ..entry, sale }
  @cash += sale.price + sale.tip
}

pub fn Books.invest(edit self, sum: Price) -> Bool {
  claim result == (sum <= old @cash) and identical(@entries, old @entries)
  claim @cash == old @cash - (if result { sum } else { 0 })

  if sum > @cash { return false }
  @cash -= sum
  @invested += sum
  true
}

// The carpets on the rack, from the dearest to the cheapest.
pub fn Books.stock(self) -> List<Entry> {
  claim result.size == @entries.values().count(entry => entry.sale is none)
  claim is_permutation(result, @entries.values().filter(entry => entry.sale is none))
  claim every at in 1..result.size { result[at - 1].carpet.tag >= result[at].carpet.tag }

  @entries.values().filter(entry => entry.sale is none).sorted_by(entry => -entry.carpet.tag)
}

pub fn Books.sales_to_visitors(self) -> List<Entry> {
  @entries.values().filter(entry => entry.sale?.buyer is some(:visitor(_)))
}

pub spec fn Books.paid_by(self, visitor: Visitor) -> Int {
  @entries.values().sum(entry => if entry.sale?.buyer == :visitor(visitor) {
    entry.takings() + entry.tip()
  } else {
    0
  })
}

// What someone has bought over all their visits, from the first to the last.
pub fn Books.bought_by(self, visitor: Visitor) -> List<Entry> {
  @entries.values()
    .filter(entry => entry.sale?.buyer == :visitor(visitor))
    .sorted_by(entry => entry.sale?.week else 0)
}

pub fn Books.tips(self) -> Int {
  claim result == @entries.values().sum(entry => entry.sale?.tip else 0)

  @entries.values().sum(entry => entry.tip())
}

// The ledger's sums add up to the cash, with each tip counted once and not among the prices.
pub proof fn cash_account_adds_up(books: Books) {
  spec bought = books.entries.values().sum(entry => entry.cost)
  spec sold = books.entries.values().sum(entry => entry.sale?.price else 0)
  claim books.cash == capital - bought + sold + books.tips() - books.invested
}

pub fn Books.stock_at_cost(self) -> Int { @stock().sum(entry => entry.cost) }

pub fn Books.fortune(self) -> Int {
  // Buying stock neither makes nor loses a fortune. Only sales, tips and investments do.
  claim result == capital - @invested + @entries.values().sum(entry => entry.profit_due()) + @tips()

  @cash + @stock_at_cost()
}

// What a carpet has added to the prices of others.
pub fn Books.earned_by_showing(self, serial: Int) -> Int {
  claim result == @entries.values().sum(entry => credited_to(entry.sale?.credits else [], serial))

  @entries.values().sum(entry => {
    sale = entry.sale else return 0
    sale.credits.sum(credit => if credit.helper.serial == serial { credit.dinars } else { 0 })
  })
}
