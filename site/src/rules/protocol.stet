// The guests, the ceremonies and the days of the summit.
import json { Json }

// Each court sends one ambassador, so a Court stands for him too.
pub type Court = aubrenne | lull | hrimm | karsk | oum
Court is Json

pub type Ceremony = gate | bows | fire | gifts | toasts | portrait
Ceremony is Json

// Every ceremony has five places in a row. Place 0 is the first to arrive, the deepest bow, the
// seat nearest the fire, the largest gift, the longest toast and the left edge of the portrait.
// A guest who is with the peacocks has no place, so where a guest is, or is to go, is a `Place?`.
pub type Place = Int where 0 <= it <= 4

// Each day repeats the ceremonies of the day before, and adds one.
pub table Day | ceremony_count: Size {
  monday      | 3
  tuesday     | 4
  wednesday   | 5
  thursday    | 6
}

Day is Json

pub fn Day.holds(self, ceremony: Ceremony) -> Bool { Int(ceremony) < @ceremony_count }

pub fn Day.ceremonies(self) -> List<Ceremony> { Ceremony.all.filter(ceremony => @holds(ceremony)) }

pub fn Day.next(self) -> Day? {
  match self {
    :monday => :tuesday
    :tuesday => :wednesday
    :wednesday => :thursday
    :thursday => none
  }
}
