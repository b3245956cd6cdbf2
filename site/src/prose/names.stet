// What everybody and everything is called.
import ../rules/protocol { Ceremony, Court, Day, Place }

pub table court_name(court: Court) -> Str {
  :aubrenne => "Aubrenne"
  :lull     => "Lull"
  :hrimm    => "Hrimm"
  :karsk    => "Karsk"
  :oum      => "Oum"
}

pub table realm(court: Court) -> Str {
  :aubrenne => "The Radiant Empire"
  :lull     => "The Unhurried Republic"
  :hrimm    => "The Winter Kingdom"
  :karsk    => "The Iron Marches"
  :oum      => "The Lowly Abbacy"
}

pub table ambassador(court: Court) -> Str {
  :aubrenne => "The Marquis de Vantard"
  :lull     => "Count Tardivo"
  :hrimm    => "Jarl Ottar Thawless"
  :karsk    => "Marshal Brusk"
  :oum      => "Brother Least"
}

pub table day_name(day: Day) -> Str {
  :monday    => "Monday"
  :tuesday   => "Tuesday"
  :wednesday => "Wednesday"
  :thursday  => "Thursday"
}

// What the courts are to agree on that day.
pub table business(day: Day) -> Str {
  :monday    => "the truce"
  :tuesday   => "the prisoners"
  :wednesday => "the borders"
  :thursday  => "the peace"
}

pub table ceremony_name(ceremony: Ceremony) -> Str {
  :gate     => "the arrivals"
  :bows     => "the bows"
  :fire     => "the fireside tea"
  :gifts    => "the gifts"
  :toasts   => "the toasts"
  :portrait => "the portrait"
}

pub fn place_name(ceremony: Ceremony, place: Place) -> Text { place_names(ceremony)[place] }

// What a guest's card says: his place, or where he is if he has none.
pub fn card_name(ceremony: Ceremony, place: Place?) -> Text {
  if place is some(at) { place_name(ceremony, at) } else { "Peacocks" }
}

pub fn card_count(cards: Int) -> Text { cards.with_noun("card", "cards") }

table place_names(ceremony: Ceremony) -> [Str; 5] {
  :gate     => ["First", "Early", "On time", "Late", "Last"]
  :bows     => ["To the floor", "To the knee", "To the waist", "A nod", "An eyebrow"]
  :fire     => ["By the fire", "Warm", "Mild", "Chilly", "In the draft"]
  :gifts    => ["Elephant", "Harp", "Clock", "Cheese", "Thimble"]
  :toasts   => ["An hour", "Half an hour", "Ten minutes", "A sentence", "A word"]
  :portrait => ["Far left", "Left", "Center", "Right", "Far right"]
}

pub fn capitalized(words: Str) -> Text {
  initial = words.first_bytes(1)
  initial.upper_ascii() + words[initial.size..]
}
