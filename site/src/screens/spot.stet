// The stage's six spots, where a guest can stand: the five places, and then the peacocks.
import ../art/scenery { peacocks_x, place_x, stage_width }
import ../rules/protocol { Place }

pub const spots: [Place?; 6] = [0, 1, 2, 3, 4, none]

// How far across the stage the spot is, as a percentage.
pub fn spot_left(place: Place?) -> F64 {
  F64(100 * (place.map(place_x) else peacocks_x)) / F64(stage_width)
}

// The id of the spot's button.
pub fn spot_id(place: Place?) -> HtmlName { "spot-{if place is some(at) { Int(at) } else { 5 }}" }

// Where a pointer is, as percentages of the stage's width and height.
pub data Point { x: F64, y: F64 }

pub fn Point.is_on_stage(self) -> Bool { 0.0 <= @x <= 100.0 and 0.0 <= @y <= 100.0 }

pub fn Point.nearest_spot(self) -> Place? {
  spots.min_by(place => (spot_left(place) - @x).abs()) else panic("there are six spots")
}
