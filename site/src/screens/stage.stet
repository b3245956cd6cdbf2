// One ceremony, with its guests. The spots are buttons that stay put, and the actors glide over
// them, so the keyboard's focus never jumps.
import icons { Icon }
import ../art/figures { Figure }
import ../art/scenery { Scenery }
import ../prose/names { card_name, court_name }
import ../rules/cards { is_rewritten }
import ../rules/customs { custom_of }
import ../rules/plan { Move, Plan }
import ../rules/protocol { Ceremony, Court, Place }
import ../rules/ranking { standing }
import ./pressing { pressing }
import ./spot { spot_id, spot_left, spots }

// `morning` has the morning's cards, in a frugal summit.
pub view Stage(plan: Plan, morning: Plan?, ceremony: Ceremony, on.move: Move) {
  live presses = pressing(on.move: on.move(value))

  // Nobody stays in hand when the scene changes under him.
  task watch_scene {
    restart on plan, ceremony

    @presses.let_go()
  }

  <div
    id="stage"
    class.choosing={@presses.mover is not none}
    on.keydown.escape={@presses.let_go()}
    on.touchmove={@presses.forbid_scrolling(event)}
    on.contextmenu={@presses.forbid_menu(event)}
  >
    <Scenery ceremony={ceremony}/>
    for index, place in spots key index {
      <Spot plan={plan} morning={morning} ceremony={ceremony} place={place} presses={@presses}/>
    }
    for guest in Court.all {
      <Actor plan={plan} morning={morning} ceremony={ceremony} guest={guest} presses={@presses}/>
    }
  </div>
}

// A place's button and plaque. While a guest is about to move, it shows what it's worth to him.
view Spot(plan: Plan, morning: Plan?, ceremony: Ceremony, place: Place?, presses: pressing) {
  occupant = Court.all.first_where(guest => plan.place_of(ceremony, guest) == place)
  occupant_name = if occupant is some(guest) { court_name(guest) } else { "nobody" }

  <button
    id={spot_id(place)}
    class="plain spot"
    class.target={presses.landing is some(move) and move.place == place}
    style.left="{spot_left(place)}%"
    aria-label="{card_name(ceremony, place)}: {occupant_name}"
    aria-describedby={
      if occupant is some(guest) and old_card(morning, plan, ceremony, guest) is not none {
        "card-{guest.name}"
      } else {
        none
      }
    }
    aria-pressed={occupant is not none and occupant == presses.mover}
    on.pointerdown={presses.begin(place, occupant, event)}
    on.pointermove={presses.follow(event)}
    on.pointerup={presses.release(event)}
    on.pointercancel={presses.abandon(event)}
    on.lostpointercapture={presses.abandon(event)}
    on.click={presses.click(place, occupant, event.click_count)}
  >
    if presses.mover is some(guest)
        and place is some(at)
        and custom_of(guest, ceremony) is some(custom) {
      <span class="worth {guest.name}">"+{custom.honor(at)}"</span>
    }
    <span class="plaque">{card_name(ceremony, place)}</span>
  </button>
}

// A guest's figure and labels. A screen reader hears of him from his spot instead.
view Actor(plan: Plan, morning: Plan?, ceremony: Ceremony, guest: Court, presses: pressing) {
  is_dragged = presses.dragged == guest
  dragged_to = if is_dragged { presses.pointer } else { none }

  <div
    id="actor-{guest.name}"
    class="actor {guest.name}"
    class.held={presses.chosen == guest or is_dragged}
    class.dragged={dragged_to is not none}
    style.left="{dragged_to?.x else spot_left(plan.place_of(ceremony, guest))}%"
    aria-hidden="true"
  >
    <Figure court={guest} standing={standing(plan, guest)}/>
    if old_card(morning, plan, ceremony, guest) is some(words) {
      <span id="card-{guest.name}" class="old-card">
        <small><Icon name={icons.pencil}/>"was "</small>{words}
      </span>
    }
    <span class="sash">{court_name(guest)}</span>
  </div>
}

// What the guest's card said this morning, if it has been rewritten since.
fn old_card(morning: Plan?, plan: Plan, ceremony: Ceremony, guest: Court) -> Text? {
  cards = try morning
  if not is_rewritten(cards, plan, ceremony, guest) { return none }
  card_name(ceremony, cards.place_of(ceremony, guest))
}
