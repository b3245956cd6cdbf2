// Tells a Hand what the mouse, the fingers and the keys do on the stage.
import page
import ../rules/plan { Move }
import ../rules/protocol { Court, Place }
import ./hand { Hand }
import ./spot { Point }

// A finger that stays still for this long has come to rest.
const time_to_rest = 200ms

// The stage and its spots give their events to these functions, and draw from these values. The
// hand changes whenever the pointer moves, so a view that read it whole would be redrawn as often.
pub helper pressing(on.move: Move) {
  var hand = Hand()
  pub live chosen = @hand.chosen
  pub live dragged = @hand.dragged()
  pub live mover = @hand.mover()
  pub live pointer = @hand.pointer()
  pub live landing = @hand.landing()

  task notice_rest {
    run while @hand.is_finger_still()

    await sleep(time_to_rest)
    @hand.rest()
  }

  pub fn begin(place: Place?, guest: Court?, event: PointerEvent) {
    @hand.press_on(place, guest, event)
    follow(event)
  }

  // These three ignore any pointer but the one that began the press.
  pub fn follow(event: PointerEvent) {
    if @hand.is_pressed_by(event) { @hand.slide(event, point_of(event)) }
  }

  pub fn release(event: PointerEvent) {
    if not @hand.is_pressed_by(event) { return }
    follow(event)
    if @hand.release() is some(move) { on.move(move) }
  }

  pub fn abandon(event: PointerEvent) {
    if @hand.is_pressed_by(event) { @hand.cancel() }
  }

  // Enter and Space click a button too, and the browser counts only a pointer's clicks. This takes
  // the count alone, since the whole event's position would cost a layout.
  pub fn click(place: Place?, guest: Court?, click_count: Int) {
    if @hand.click(place, guest, is_by_key: click_count == 0) is some(move) { on.move(move) }
  }

  pub fn let_go() { @hand.let_go() }

  // The spots' touch-action lets a finger scroll up and down, and can't be changed once it's down.
  // So only this keeps the browser from taking over a finger that has rested on a guest.
  pub fn forbid_scrolling(touch_move: BasicEvent) {
    if @dragged is not none { touch_move.prevent_default() }
  }

  // A phone opens a menu under a long press, which would cut short a slow tap or a drag.
  pub fn forbid_menu(context_menu: PointerEvent) {
    if @hand.is_pressed() { context_menu.prevent_default() }
  }
}

fn point_of(event: PointerEvent) -> Point? {
  stage = try page.rect("#stage")
  Point {
    x: 100.0 * (event.client_x - stage.x) / stage.width,
    y: 100.0 * (event.client_y - stage.y) / stage.height,
  }
}
