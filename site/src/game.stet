// The summit that's being played, which is kept in the browser.
import storage
import ./rules/summit { Summit }

live saved = storage.slot("summit", Summit())

pub live summit = @saved.value
pub live plan = @summit.plan

pub fn prepare() {
  @saved.change(it => it.prepare())
  turn_page()
}

// Moving the focus brings a new screen's top into view, and has a screen reader announce it.
fn turn_page() { Window.focus("heading") }
