// What delights a buyer, and what they leave for it.
import ./carpet { Price }
import ./regulars { is_pleasing }
import ./taste { Hearts }

pub const hearts_to_delight = 3

// What's paid on top of a price.
pub type Tip = Int where 0 <= it <= 9_999

// What a buyer leaves if their purse is deep enough.
pub fn usual_tip(tag: Price, hearts: Hearts, price: Price) -> Tip {
  if hearts >= hearts_to_delight and is_pleasing(tag, hearts, price) { price / 10 } else { 0 }
}

// Nobody overspends, so the tip comes out of what the price leaves in the purse.
pub fn tip_from(purse: Int, tag: Price, hearts: Hearts, price: Price) -> Tip {
  claim result == tip_due(purse, tag, hearts, price)
  claim 10 * result <= price and (result == 0 or price + result <= purse)

  if purse <= price { return 0 }
  min(usual_tip(tag, hearts, price), purse - price)
}

// The same rule in plain figures, for the claims to go by.
pub spec fn tip_due(purse: Int, tag: Price, hearts: Hearts, price: Price) -> Int {
  is_delighted =
    (hearts == 3 and 100 * price <= 155 * tag) or (hearts == 4 and 100 * price <= 220 * tag)
  if is_delighted { max(0, min(price / 10, purse - price)) } else { 0 }
}
