// The summit that's being played, which is kept in the browser.
import storage
import ./rules/plan { Move }
import ./rules/protocol { Ceremony }
import ./rules/summit { Summit }

live saved = storage.slot("summit", Summit())

pub live summit = @saved.value
pub live plan = @summit.plan

pub fn prepare() {
  @saved.change(it => it.prepare())
  turn_page()
}

pub fn move(ceremony: Ceremony, change: Move) {
  var lineups = copy @plan.lineups
  lineups[Int(ceremony)].apply(change)
  @saved.change(it => it.arrange(lineups))
}

pub fn hold_ceremonies() {
  @saved.change(it => it.hold_ceremonies())
  turn_page()
}

pub fn send_dispatches() {
  seed = Random.below(1_000_000)
  @saved.change(it => it.send_dispatches(seed))
  turn_page()
}

// Shows a new screen from its top, and has a screen reader announce it.
fn turn_page() {
  Window.focus("heading")
  Window.scroll_to("heading")
}
