// Whom the player has in hand, and what each press on the stage comes to.
//
// A guest is *chosen* by a click, and waits for a click on his new place. He is *dragged* while he
// follows the pointer. Either way he is *held*, and is drawn off the ground.
import ../rules/plan { Move }
import ../rules/protocol { Court, Place }
import ./spot { Point }

// A press is still until it has moved this many pixels.
const mouse_slack = 5.0
const finger_slack = 10.0

// A finger that has set off up or down drags nobody, since the browser is about to scroll.
type Gesture = still | up_or_down | dragging

// `place` and `guest` are those of the spot that was pressed. All of the press's events go to that
// spot, so their positions are measured from its corner.
data Press {
  start: PointerEvent,
  place: Place?,
  guest: Court?,
  pointer: Point? = none,
  gesture: Gesture = :still,
  has_left_spot: Bool = false,
}

fn Press.is_finger(self) -> Bool { @start.touch or @start.pen }

// Puts the guest who was pressed at the spot under the pointer, unless that's off the stage.
fn Press.drop(self) -> Move? {
  (guest, point) = (try @guest, try @pointer)
  if point.is_on_stage() { Move { guest, place: point.nearest_spot() } } else { none }
}

pub type Hand {
  pub readonly chosen: Court? = none,
  press: Press? = none,
  // The browser may follow a press with a click, which mustn't count if the press already has.
  is_click_spent: Bool = false,
}
  claim if @press is some(press) { @is_click_spent == (press.gesture != :still) }

pub fn Hand.new() -> Hand { Hand {} }

pub fn Hand.dragged(self) -> Court? {
  press = try @press
  if press.gesture == :dragging { press.guest } else { none }
}

pub fn Hand.pointer(self) -> Point? { (try @press).pointer }

// Where the dragged guest would land.
pub fn Hand.landing(self) -> Move? {
  if @dragged() is none { none } else { (try @press).drop() }
}

// The held guest whom the next move would put somewhere. Two can be held at once, since one who is
// chosen stays so until a drag of another has left its spot.
pub fn Hand.mover(self) -> Court? {
  if @chosen is none { @dragged() } else { @chosen }
}

pub fn Hand.is_pressed(self) -> Bool { @press is not none }

pub fn Hand.is_pressed_by(self, event: PointerEvent) -> Bool { @press?.start.id == event.id }

pub fn Hand.is_finger_still(self) -> Bool {
  @press is some(press) and press.is_finger() and press.gesture == :still
}

// Only the main button counts, and only one pointer at a time.
pub fn Hand.press_on(edit self, place: Place?, guest: Court?, event: PointerEvent) {
  claim @chosen == old @chosen
  claim if event.button == 0 and not old @is_pressed() {
    @press is some(press)
      and press.place == place
      and press.guest == guest
      and not press.has_left_spot
  }

  if event.button != 0 or (@is_pressed() and not @is_pressed_by(event)) { return }
  @press = Press { start: event, place, guest }
  @is_click_spent = false
}

// A finger that stays still for a moment begins to drag, and can then go in any direction.
pub fn Hand.rest(edit self) {
  claim @chosen == old @chosen and @press?.has_left_spot == old @press?.has_left_spot

  if edit @press is some(press) and press.gesture == :still {
    press.gesture = :dragging
    @is_click_spent = true
  }
}

pub fn Hand.slide(edit self, event: PointerEvent, pointer: Point?) {
  // For as long as the pointer stays within its spot, it's on its way to being a click there.
  claim if is_within_spot(event) and old @press?.has_left_spot == false {
    @chosen == old @chosen and @press?.has_left_spot == false
  }

  edit press = @press else return
  press.pointer = pointer
  (across, down) = ((event.x - press.start.x).abs(), (event.y - press.start.y).abs())
  if max(across, down) < if press.is_finger() { finger_slack } else { mouse_slack } { return }

  if press.gesture != :dragging {
    press.gesture = if press.is_finger() and down >= across { :up_or_down } else { :dragging }
  }

  @is_click_spent = true
  if not is_within_spot(event) { press.has_left_spot = true }
  if press.has_left_spot and press.gesture == :dragging and press.guest is not none {
    @chosen = none
  }
}

fn is_within_spot(event: PointerEvent) -> Bool {
  0.0 <= event.x <= event.width and 0.0 <= event.y <= event.height
}

// Ends the press where it last slid to. A still one is left to its click.
pub fn Hand.release(edit self) -> Move? {
  // A drag moves the guest who was pressed, whoever had been chosen, and leaves nobody in hand.
  claim if old @press is some(press) and press.gesture != :still and press.has_left_spot {
    if press.guest is some(guest) {
      @mover() is none
        and if press.pointer is some(point) and point.is_on_stage() {
          result == Move { guest, place: point.nearest_spot() }
        } else {
          result is none
        }
    } else {
      result is none and @chosen == old @chosen
    }
  }

  press = @press.take() else return none
  if press.gesture == :still { return none }
  if not press.has_left_spot { return @choose(press.place, press.guest) }
  if press.guest is not none { @chosen = none }
  press.drop()
}

// The browser has taken the press over, as it does to scroll. Whoever was chosen still is.
pub fn Hand.cancel(edit self) {
  // Nothing that's left of the press can move or choose anyone.
  claim every place: Place? {
    every guest: Court { ending(self, place, guest) == (none, none, old @chosen) }
  }

  @press = none
  @is_click_spent = true
}

pub fn Hand.let_go(edit self) {
  @chosen = none
  @press = none
}

// A click that's made by a key follows no press, so it's never spent.
pub fn Hand.click(edit self, place: Place?, guest: Court?, is_by_key: Bool) -> Move? {
  if @is_pressed() { return none }
  if replace(edit @is_click_spent, false) and not is_by_key { return none }
  @choose(place, guest)
}

fn Hand.choose(edit self, place: Place?, guest: Court?) -> Move? {
  if @chosen.take() is some(chosen) { return Move { guest: chosen, place } }
  @chosen = guest
  none
}

// The moves that a release and the browser's click after it make, and whom they leave in hand.
spec fn ending(before: Hand, place: Place?, guest: Court?) -> (Move?, Move?, Court?) {
  var hand = before
  released = hand.release()
  clicked = hand.click(place, guest, is_by_key: false)
  (released, clicked, hand.mover())
}

// A press makes at most one move. If it stayed within its spot, it's a click there, however it
// slipped and however long it lasted.
pub proof fn a_press_counts_once(hand: Hand) {
  claim if hand.press is some(press) {
    (released, clicked, mover) = ending(hand, press.place, press.guest)
    made = if released is none { clicked } else { released }
    (released is none or clicked is none)
      and if not press.has_left_spot {
        if hand.chosen is some(chosen) {
          made == Move { guest: chosen, place: press.place } and mover is none
        } else {
          made is none and mover == press.guest
        }
      }
  }
}
