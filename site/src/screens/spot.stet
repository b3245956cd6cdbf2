// Where a guest can stand on the stage.
import ../art/scenery { garden_x, place_x, stage_width }
import ../prose/names { card_name }
import ../rules/plan { Move, Plan }
import ../rules/protocol { Ceremony, Court, Place }

pub type Spot = place(Place) | garden

pub const spots: [Spot; 6] = [:place(0), :place(1), :place(2), :place(3), :place(4), :garden]

// How far across the stage the spot is, as a percentage.
pub fn Spot.left(self) -> F64 {
  x = if self is :place(place) { place_x(place) } else { garden_x }
  F64(100 * x) / F64(stage_width)
}

pub fn Spot.label(self, ceremony: Ceremony) -> Text {
  card_name(ceremony, if self is :place(place) { place } else { none })
}

pub fn spot_of(plan: Plan, ceremony: Ceremony, guest: Court) -> Spot {
  if plan.place_of(ceremony, guest) is some(place) { :place(place) } else { :garden }
}

// The id of the spot's button.
pub fn Spot.id(self) -> HtmlName { "spot-{if self is :place(place) { Int(place) } else { 5 }}" }

pub fn destination(move: Move) -> Spot {
  if move is :to_place(_, place) { :place(place) } else { :garden }
}

pub fn Spot.move(self, guest: Court) -> Move {
  if self is :place(place) { :to_place(guest, place) } else { :to_garden(guest) }
}
