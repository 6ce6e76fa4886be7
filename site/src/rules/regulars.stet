// What pleases a buyer, and so makes them a regular.
import ./carpet { Price }
import ./taste { Hearts }
import ./visit { Visit }
import ./worth { worth_at_home }

pub const hearts_to_please = 2

pub fn is_pleasing(tag: Price, hearts: Hearts, price: Price) -> Bool {
  claim result == (hearts >= 2 and 100 * price <= tag * [25, 55, 100, 155, 220][hearts])

  hearts >= hearts_to_please and price <= worth_at_home(tag, hearts)
}

// The highest price that would please, if any would. The visitor may still refuse it.
pub fn most_to_please(tag: Price, hearts: Hearts) -> Int? {
  claim every price: Price {
    is_pleasing(tag, hearts, price) == (price <= (result else 0))
  }

  if hearts < hearts_to_please { return none }
  worth_at_home(tag, hearts)
}

// Why a visit doesn't end with the visitor in the customer book.
pub type Hindrance = no_sale | too_few_hearts | too_dear | spent_out | last_week

pub fn hindrance_after(visit: Visit, is_last_week: Bool) -> Hindrance? {
  deal = visit.deal() else return :no_sale
  hearts = visit.visitor.taste.hearts_for(deal.carpet.design)
  if hearts < hearts_to_please { return :too_few_hearts }
  if not is_pleasing(deal.carpet.tag, hearts, deal.price) { return :too_dear }
  if visit.notes().is_spent_out { return :spent_out }
  if is_last_week { :last_week } else { none }
}
