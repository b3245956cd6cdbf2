import json
import test_tabs { BrowserTab }
import ./rules/samples { summit_staged }
import ./steps { begin, swap }

with test_tabs

// Another tab saves this summit, and word of it doesn't reach this one.
fn save_unheard(tab: BrowserTab, summit: Summit) {
  tab.store(:local, "summit", json.encode(summit), is_heard: false)
}

fn saved_summit(tab: BrowserTab) -> Summit? {
  json.try_decode<Summit>(try tab.stored(:local, "summit"))
}

test "a move in a tab that's still on Monday leaves Thursday's plan alone" {
  tab = begin()
  thursday = summit_staged(3, :as_advised)
  save_unheard(tab, thursday)
  swap(tab, "Gate", "Early: Lull", "Last: Hrimm")
  expect saved_summit(tab) == thursday
  expect tab.is_visible("Thursday: the peace") and tab.is_disabled("Undo")
}
