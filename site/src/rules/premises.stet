// Where the shop stands, which settles how much it can stock and who comes in.
import json { Json }
import ./carpet { Price }
import ./visitor { Calling }

pub table Premises | label: Str                | rack_size: Int | poorest: Calling {
  stall            | "Stall by the gate"       | 14             | :student
  shop             | "Shop on Dyers' Lane"     | 16             | :teacher
  gallery          | "Gallery on the square"   | 18             | :doctor
  emporium         | "Emporium under the dome" | 20             | :judge
}

pub Premises is Json

// The next address up, and the price of its lease.
pub table Premises.next(self) -> (Premises, Price)? {
  :stall    => (:shop, 250)
  :shop     => (:gallery, 600)
  :gallery  => (:emporium, 1200)
  :emporium => none
}

// Callings are listed from the poorest to the richest, and up to four in a row come to one address.
pub fn Premises.callings(self) -> List<Calling> {
  Calling.all.filter(calling => 0 <= Int(calling) - Int(@poorest) < 4)
}
