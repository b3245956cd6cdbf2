// The summit that's being played, which is kept in the browser.
import storage
import ./rules/plan { Move }
import ./rules/protocol { Ceremony }
import ./rules/summit { Summit }

live saved = storage.slot("summit", Summit())

pub live summit = @saved.value
pub live plan = @summit.plan

pub fn prepare() {
  @saved.change(it => it.prepare())
  turn_page()
}

pub fn move(ceremony: Ceremony, change: Move) {
  var lineups = copy @plan.lineups
  lineups[Int(ceremony)].apply(change)
  @saved.change(it => it.arrange(lineups))
}

// Moving the focus brings a new screen's top into view, and has a screen reader announce it.
fn turn_page() { Window.focus("heading") }
