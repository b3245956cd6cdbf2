// The summit that's being played, which is kept in the browser.
import storage
import extra/undo { History }
import ./rules/budget { draw_monday }
import ./rules/chamberlain { Counsel }
import ./rules/plan { Lineup, Move }
import ./rules/protocol { Ceremony }
import ./rules/summit { Summit }

// Undo brings back the scene as well, so that what it changes is in sight.
data Snapshot { ceremony: Ceremony, lineups: [Lineup; 6] }

var history = History<Snapshot>.new()
var chosen_ceremony = Ceremony.gate
live saved = storage.slot("summit", Summit(), on.outside_change: catch_up())

// What the chamberlain is saying, for as long as he's being heard.
pub var advice: Counsel? = none

pub live summit = @saved.value
pub live plan = @summit.plan
pub live is_save_unreadable = @saved.is_unreadable
pub live can_undo = @history.can_undo()

// Another tab may have gone back to a day that doesn't hold the chosen ceremony.
pub live on_stage = if @plan.day.holds(@chosen_ceremony) { @chosen_ceremony } else { Ceremony.gate }

pub fn show(ceremony: Ceremony) { @chosen_ceremony = ceremony }

pub fn move(change: Move) {
  var lineups = copy @plan.lineups
  lineups[Int(@on_stage)].apply(change)
  restage(lineups)
}

pub fn put_cards_back() {
  if @summit.budget() is some(budget) { restage(copy budget.morning.lineups) }
}

fn restage(lineups: [Lineup; 6]) {
  if lineups == @plan.lineups { return }
  @history.record(snapshot())
  play(it => it.arrange(lineups))
}

pub fn ask_chamberlain() { @advice = play(it => it.ask_chamberlain()) else none }

pub fn dismiss_chamberlain() { @advice = none }

pub fn take_advice() {
  step = @advice.take()?.step else return
  show(step.ceremony)
  move(step.move)
}

pub fn take_back() {
  var restored = snapshot()
  if not @history.undo(edit restored) { return }
  @chosen_ceremony = restored.ceremony
  play(it => it.arrange(restored.lineups))
}

pub fn begin_frugally() {
  morning = draw_monday(Random.below(1_000_000))
  play(it => it.begin_frugally(morning.lineups))
  turn_page()
}

pub fn prepare() {
  play(it => it.prepare())
  turn_page()
}

pub fn hold_ceremonies() {
  play(it => it.hold_ceremonies())
  turn_page()
}

pub fn send_dispatches() {
  seed = Random.below(1_000_000)
  play(it => it.send_dispatches(seed))
  begin_day()
}

pub fn start_over() {
  play(it => it = Summit())
  begin_day()
}

// Another tab may have moved on without this one's hearing of it. A step that was meant for the
// summit on the screen is then dropped, and the screen catches up.
fn play<R: Owned>(step: pure fn(edit Summit) -> R) -> ignorable R? {
  shown = copy @summit
  @saved.change(it => if it == shown { some(step(edit it)) } else { none })
}

// Another tab has changed the summit, so neither Undo nor the advice fits it any more.
fn catch_up() {
  @history.clear()
  @advice = none
}

fn snapshot() -> Snapshot { Snapshot { ceremony: @on_stage, lineups: @plan.lineups } }

fn begin_day() {
  @history.clear()
  @chosen_ceremony = :gate
  turn_page()
}

// Shows a new screen from its top, and has a screen reader announce it.
fn turn_page() {
  Window.focus("heading")
  Window.scroll_to("heading")
}
