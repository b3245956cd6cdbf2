// One ceremony, with its guests. The spots are buttons that stay put, and the figures glide over
// them, so the keyboard's focus never jumps.
import browser
import icons { Icon }
import page
import extra/sortable/dragging { Point }
import ../art/figures { Figure }
import ../art/scenery { Scenery, garden_x, place_x, stage_width }
import ../prose/names { card_name, court_name }
import ../rules/cards { is_rewritten }
import ../rules/customs { custom_of }
import ../rules/plan { Move, Plan }
import ../rules/protocol { Ceremony, Court, Place }
import ../rules/ranking { standing }

type Spot = place(Place) | garden

const spots: [Spot; 6] = [:place(0), :place(1), :place(2), :place(3), :place(4), :garden]

// How far across the stage the spot is, as a percentage.
fn Spot.left(self) -> F64 {
  x = if self is :place(place) { place_x(place) } else { garden_x }
  F64(100 * x) / F64(stage_width)
}

fn Spot.label(self, ceremony: Ceremony) -> Text {
  card_name(ceremony, if self is :place(place) { place } else { none })
}

fn spot_of(plan: Plan, ceremony: Ceremony, guest: Court) -> Spot {
  if plan.place_of(ceremony, guest) is some(place) { :place(place) } else { :garden }
}

// What the guest's card said this morning, if it has been rewritten since.
fn old_card(morning: Plan?, plan: Plan, ceremony: Ceremony, guest: Court) -> Text? {
  cards = try morning
  if not is_rewritten(cards, plan, ceremony, guest) { return none }
  card_name(ceremony, cards.place_of(ceremony, guest))
}

// A point in the window, as percentages of the stage's width and height.
fn on_stage(pointer: Point) -> Point? {
  stage = try page.rect("#stage")
  Point {
    x: 100.0 * (pointer.x - stage.x) / stage.width,
    y: 100.0 * (pointer.y - stage.y) / stage.height,
  }
}

// Returns none for a point that's off the stage.
fn spot_nearest(point: Point) -> Spot? {
  if not (0.0 <= point.x <= 100.0 and 0.0 <= point.y <= 100.0) { return none }
  spots.min_by(spot => (spot.left() - point.x).abs())
}

// `morning` has the morning's cards, in a frugal summit.
pub view Stage(plan: Plan, morning: Plan?, ceremony: Ceremony, on.move: Move) {
  var frame: HTMLElement? = none
  var held: Court? = none
  var dragged_to: Point? = none
  live target = if @dragged_to is some(point) { spot_nearest(point) } else { none }
  live drag = dragging.drag<Court>(
    on.lift: lift(value),
    on.follow: follow(),
    on.drop: drop(),
    on.cancel: let_go(),
  )

  // Nobody stays in hand when the scene changes under him.
  task watch_scene {
    restart on plan, ceremony

    let_go()
  }

  fn let_go() {
    @held = none
    @dragged_to = none
  }

  fn lift(guest: Court) {
    @held = guest

    // Without this, putting him back where he was would count as a click, and pick him up again.
    if @frame is some(frame) { @drag.capture_in(frame) }

    // A quick flick may have no move but the one that lifts him.
    follow()
  }

  fn follow() { @dragged_to = on_stage(@drag.pointer) }

  fn drop() {
    if @target is some(spot) { put_down(spot) }
    let_go()
  }

  fn put_down(spot: Spot) {
    guest = @held else return
    @held = none
    on.move(if spot is :place(place) { :to_place(guest, place) } else { :to_garden(guest) })
  }

  <div
    id="stage"
    on.mount={@frame = element}
    class.choosing={@held is not none}
    on.keydown.escape={let_go()}
    on.touchmove={if @drag.is_lifted { event.prevent_default() }}
  >
    <Scenery ceremony={ceremony}/>
    for index, spot in spots key index {
      occupant = Court.all.first_where(guest => spot_of(plan, ceremony, guest) == spot)
      occupant_name = if occupant is some(guest) { court_name(guest) } else { "nobody" }
      <button
        id="spot-{index}"
        class="plain spot"
        class.target={@target == spot}
        style.left="{spot.left()}%"
        aria-label="{spot.label(ceremony)}: {occupant_name}"
        aria-describedby={
          if occupant is some(guest) and old_card(morning, plan, ceremony, guest) is not none {
            "card-{guest.name}"
          } else {
            none
          }
        }
        aria-pressed={occupant is not none and occupant == @held}
        on.pointerdown={if occupant is some(guest) { @drag.begin(guest, event.handle) }}
        on.click={if @held is none { @held = occupant } else { put_down(spot) }}
      >
        if @held is some(guest)
            and spot is :place(place)
            and custom_of(guest, ceremony) is some(custom) {
          <span class="worth {guest.name}">"+{custom.honor(place)}"</span>
        }
        <span class="plaque">{spot.label(ceremony)}</span>
      </button>
    }
    for guest in Court.all {
      pointer = if @held == guest { @dragged_to } else { none }
      <div
        id="actor-{guest.name}"
        class="actor {guest.name}"
        class.held={@held == guest}
        class.dragged={pointer is not none}
        style.left="{pointer?.x else spot_of(plan, ceremony, guest).left()}%"
        aria-hidden="true"
      >
        <Figure court={guest} standing={standing(plan, guest)}/>
        if old_card(morning, plan, ceremony, guest) is some(words) {
          <span id="card-{guest.name}" class="old-card">
            <small><Icon name={icons.pencil}/>"was "</small>{words}
          </span>
        }
        <span class="sash">{court_name(guest)}</span>
      </div>
    }
  </div>
}
