// Measures the afternoon's screen against the window, so that the chamberlain's move is seen.
import page
import ../rules/plan { Move }
import ./spot { spot_id }

// Scrolls to the stage if any of it is out of sight. The focus stays with the button that asked him
// if that's in sight with the stage, and otherwise goes to the guest who has moved.
pub fn bring_into_sight(move: Move) {
  (some(stage), some(button)) = (page.rect("#stage"), page.rect("#ask")) else return

  // On a narrow screen, the button can have scrolled under the theater.
  is_covered = page.rect("#theater") is some(theater) and theater.overlaps(button)
  if is_in_window(stage) and is_in_window(button) and not is_covered { return }
  if not is_in_window(stage) {
    // The tabs come into sight too, unless there's room only for the stage.
    Window.scroll_to("theater")
    Window.scroll_into_view("stage")
  }

  Window.focus(spot_id(move.place))
}

// The browser scrolls by whole pixels, so a fraction of one may be cut off.
fn is_in_window(box: page.Rect) -> Bool {
  box.y > -1.0 and box.y + box.height < F64(Window.size().1) + 1.0
}
