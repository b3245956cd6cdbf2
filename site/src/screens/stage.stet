// One ceremony, with its guests. The spots are buttons that stay put, and the figures glide over
// them, so the keyboard's focus never jumps.
import icons { Icon }
import page
import ../art/figures { Figure }
import ../art/scenery { Scenery }
import ../prose/names { card_name, court_name }
import ../rules/cards { is_rewritten }
import ../rules/customs { custom_of }
import ../rules/plan { Move, Plan }
import ../rules/protocol { Ceremony, Court, Place }
import ../rules/ranking { standing }
import ./hand { Hand }
import ./spot { spot_id, spot_left, spots }

data Point { x: F64, y: F64 }

const time_to_lift = 200ms

// What the guest's card said this morning, if it has been rewritten since.
fn old_card(morning: Plan?, plan: Plan, ceremony: Ceremony, guest: Court) -> Text? {
  cards = try morning
  if not is_rewritten(cards, plan, ceremony, guest) { return none }
  card_name(ceremony, cards.place_of(ceremony, guest))
}

// Where the pointer is, as percentages of the stage's width and height.
fn on_stage(pointer: PointerEvent) -> Point? {
  stage = try page.rect("#stage")
  Point {
    x: 100.0 * (pointer.client_x - stage.x) / stage.width,
    y: 100.0 * (pointer.client_y - stage.y) / stage.height,
  }
}

fn Point.is_on_stage(self) -> Bool { 0.0 <= @x <= 100.0 and 0.0 <= @y <= 100.0 }

fn Point.nearest_spot(self) -> Place? {
  spots.min_by(place => (spot_left(place) - @x).abs()) else panic("there are six spots")
}

// `morning` has the morning's cards, in a frugal summit.
pub view Stage(plan: Plan, morning: Plan?, ceremony: Ceremony, on.move: Move) {
  var hand = Hand()
  var pointer: Point? = none
  live held = @hand.held()
  live carried = @hand.carried()
  live is_on_stage = @pointer is some(point) and point.is_on_stage()
  live spot_below: Place? = if @pointer is some(point) { point.nearest_spot() } else { none }

  // Nobody stays in hand when the scene changes under him.
  task watch_scene {
    restart on plan, ceremony

    @hand.let_go()
  }

  task lift_by_resting {
    run while @hand.is_finger_still()

    await sleep(time_to_lift)
    @hand.rest()
  }

  fn follow(event: PointerEvent) {
    if not @hand.is_pressed_by(event) { return }
    @hand.slide(event)
    @pointer = on_stage(event)
  }

  fn release(event: PointerEvent) {
    if not @hand.is_pressed_by(event) { return }
    follow(event)
    make(@hand.release(@spot_below, @is_on_stage))
  }

  fn abandon(event: PointerEvent) {
    if @hand.is_pressed_by(event) { @hand.cancel() }
  }

  fn make(move: Move?) {
    if move is some(made) { on.move(made) }
  }

  <div
    id="stage"
    class.choosing={@held is not none}
    on.keydown.escape={@hand.let_go()}
    on.touchmove={if @carried is not none { event.prevent_default() }}
    on.contextmenu={if @hand.is_pressed() { event.prevent_default() }}
  >
    <Scenery ceremony={ceremony}/>
    for index, place in spots key index {
      occupant = Court.all.first_where(guest => plan.place_of(ceremony, guest) == place)
      occupant_name = if occupant is some(guest) { court_name(guest) } else { "nobody" }
      <button
        id={spot_id(place)}
        class="plain spot"
        class.target={@carried is not none and @is_on_stage and @spot_below == place}
        style.left="{spot_left(place)}%"
        aria-label="{card_name(ceremony, place)}: {occupant_name}"
        aria-describedby={
          if occupant is some(guest) and old_card(morning, plan, ceremony, guest) is not none {
            "card-{guest.name}"
          } else {
            none
          }
        }
        aria-pressed={occupant is not none and occupant == @held}
        on.pointerdown={
          @hand.press_on(place, occupant, event)
          follow(event)
        }
        on.pointermove={follow(event)}
        on.pointerup={release(event)}
        on.pointercancel={abandon(event)}
        on.lostpointercapture={abandon(event)}
        on.click={make(@hand.click(place, occupant, is_by_key: event.click_count == 0))}
      >
        if @held is some(guest)
            and place is some(at)
            and custom_of(guest, ceremony) is some(custom) {
          <span class="worth {guest.name}">"+{custom.honor(at)}"</span>
        }
        <span class="plaque">{card_name(ceremony, place)}</span>
      </button>
    }
    for guest in Court.all {
      dragged_to = if @carried == guest { @pointer } else { none }
      <div
        id="actor-{guest.name}"
        class="actor {guest.name}"
        class.held={@held == guest or @carried == guest}
        class.dragged={dragged_to is not none}
        style.left="{dragged_to?.x else spot_left(plan.place_of(ceremony, guest))}%"
        aria-hidden="true"
      >
        <Figure court={guest} standing={standing(plan, guest)}/>
        if old_card(morning, plan, ceremony, guest) is some(words) {
          <span id="card-{guest.name}" class="old-card">
            <small><Icon name={icons.pencil}/>"was "</small>{words}
          </span>
        }
        <span class="sash">{court_name(guest)}</span>
      </div>
    }
  </div>
}
