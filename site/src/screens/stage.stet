// One ceremony, with its guests. The spots are buttons that stay put, and the figures glide over
// them, so the keyboard's focus never jumps.
import ../art/figures { Figure }
import ../art/scenery { Scenery, garden_x, place_x, stage_width }
import ../prose/names { court_name, place_name }
import ../rules/customs { custom_of }
import ../rules/plan { Move, Plan }
import ../rules/protocol { Ceremony, Court, Place }
import ../rules/ranking { standing }

type Spot = place(Place) | garden

const spots: [Spot; 6] = [:place(0), :place(1), :place(2), :place(3), :place(4), :garden]

// How far across the stage the spot is, as a percentage.
fn Spot.left(self) -> F64 {
  x = if self is :place(place) { place_x(place) } else { garden_x }
  F64(100 * x) / F64(stage_width)
}

fn Spot.label(self, ceremony: Ceremony) -> Text {
  if self is :place(place) { place_name(ceremony, place) } else { "Peacocks" }
}

fn spot_of(plan: Plan, ceremony: Ceremony, guest: Court) -> Spot {
  if plan.place_of(ceremony, guest) is some(place) { :place(place) } else { :garden }
}

pub view Stage(plan: Plan, ceremony: Ceremony, on.move: Move) {
  var held: Court? = none

  // Nobody stays in hand when the scene changes under him.
  task let_go {
    restart on plan, ceremony

    @held = none
  }

  fn put_down(spot: Spot) {
    guest = @held else return
    @held = none
    on.move(if spot is :place(place) { :to_place(guest, place) } else { :to_garden(guest) })
  }

  <div id="stage" class.choosing={@held is not none} on.keydown.escape={@held = none}>
    <Scenery ceremony={ceremony}/>
    for index, spot in spots key index {
      occupant = Court.all.first_where(guest => spot_of(plan, ceremony, guest) == spot)
      occupant_name = if occupant is some(guest) { court_name(guest) } else { "nobody" }
      <button
        id="spot-{index}"
        class="plain spot"
        style.left="{spot.left()}%"
        aria-label="{spot.label(ceremony)}: {occupant_name}"
        aria-pressed={occupant is not none and occupant == @held}
        on.click={if @held is none { @held = occupant } else { put_down(spot) }}
      >
        if @held is some(guest)
            and spot is :place(place)
            and custom_of(guest, ceremony) is some(custom) {
          <span class="worth {guest.name}">"+{custom.honor(place)}"</span>
        }
        <span class="plaque">{spot.label(ceremony)}</span>
      </button>
    }
    for guest in Court.all {
      <div
        id="actor-{guest.name}"
        class="actor {guest.name}"
        class.held={@held == guest}
        style.left="{spot_of(plan, ceremony, guest).left()}%"
        aria-hidden="true"
      >
        <Figure court={guest} standing={standing(plan, guest)}/>
        <span class="sash">{court_name(guest)}</span>
      </div>
    }
  </div>
}
