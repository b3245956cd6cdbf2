// How the page's tests open a saved summit, and read one back.
import json
import test_tabs { BrowserTab, open_blank_tab }
import ./rules/agenda { Agenda }
import ./rules/budget { Budget }
import ./rules/plan { Plan }
import ./rules/protocol { Day }
import ./rules/samples { costly_thursday }
import ./rules/summit { Phase, Summit }

// Each was written by the last version without that feature, and has to stay byte for byte.
pub const save_before_frugal_summits: Str = embed "../../test/old_saves/before_frugal_summits.json"
pub const save_before_gloats: Str = embed "../../test/old_saves/before_gloats.json"

pub fn open_save(text: Str) -> BrowserTab {
  tab = open_blank_tab()
  tab.store(:local, "summit", text)
  tab.visit("/")
  tab
}

pub fn open_summit(summit: Summit) -> BrowserTab { open_save(json.encode(summit)) }

// Saves a summit as another tab would. Word of it may not reach this one.
pub fn save_elsewhere(tab: BrowserTab, summit: Summit, is_heard: Bool = true) {
  tab.store(:local, "summit", json.encode(summit), is_heard: is_heard)
}

pub fn saved_text(tab: BrowserTab) -> Text {
  tab.stored(:local, "summit") else panic("nothing is saved")
}

pub fn saved_summit(tab: BrowserTab) -> Summit { json.decode<Summit>(saved_text(tab)) }

// The save of a summit that nobody played, which needn't be one that the page believes. Unless its
// earlier days are given, they all followed precedent.
pub fn made_up_save(
  phase: Phase,
  plan: Plan,
  agenda: Agenda,
  earlier_days: List<Plan>? = none,
  budgets: List<Budget> = [],
) -> Text {
  json.fill(
    `{"phase": ?, "plan": ?, "agenda": ?, "earlier_days": ?, "budgets": ?}`,
    phase,
    plan,
    agenda,
    earlier_days else precedents_before(plan.day),
    budgets,
  )
}

fn precedents_before(today: Day) -> List<Plan> {
  Day.all[..Int(today)].map(day => Agenda(day).solution)
}

// Opens that afternoon of a frugal summit, with no card rewritten yet.
pub fn open_costly_thursday() -> BrowserTab {
  (morning, agenda) = costly_thursday()
  earlier = precedents_before(:thursday).map(plan => Budget(plan, Agenda(plan.day)))
  open_save(made_up_save(:afternoon, morning, agenda, budgets: earlier + [Budget(morning, agenda)]))
}
