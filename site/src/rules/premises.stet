// Where the shop stands, which settles how much it can stock and who comes in.
import json { Json }
import ./carpet { Price }
import ./visitor { Calling }

pub table Premises | label: Str                | rack_size: Int | poorest: Calling {
  stall            | "Stall by the gate"       | 10             | :student
  shop             | "Shop on Dyers' Lane"     | 12             | :teacher
  gallery          | "Gallery on the square"   | 14             | :doctor
  emporium         | "Emporium under the dome" | 16             | :judge
}

pub Premises is Json

// The next address up, and the price of its lease.
pub table Premises.next(self) -> (Premises, Price)? {
  :stall    => (:shop, 300)
  :shop     => (:gallery, 800)
  :gallery  => (:emporium, 1600)
  :emporium => none
}

// Callings are listed from the poorest to the richest, and up to four in a row come to one address.
pub fn Premises.callings(self) -> List<Calling> {
  Calling.all.filter(calling => 0 <= Int(calling) - Int(@poorest) < 4)
}
