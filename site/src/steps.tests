// Steps that the page's tests share.
import test_tabs { BrowserTab, css, open_blank_tab, open_tab }
import ./prose/names { court_name }
import ./rules/plan { Plan }
import ./rules/protocol { Court }
import ./rules/ranking { ranking, standing, tally }

pub fn begin() -> BrowserTab {
  tab = open_tab("/")
  tab.click("Receive the ambassadors")
  tab
}

pub fn begin_on_phone(width: Int, height: Int) -> BrowserTab {
  tab = open_blank_tab()
  tab.add_touch_screen()
  tab.resize(width, height)
  tab.visit("/")
  tab.tap("Receive the ambassadors")
  tab
}

// A frugal summit's count, as in "5 of 7 cards".
pub fn count(tab: BrowserTab) -> Text { tab.texts(css("#purse strong")).join(" and ") }

// One ambassador's ranking, as in "Karsk 8, Hrimm 6, …".
pub fn ledger(tab: BrowserTab, judge: Court) -> Text {
  guests = tab.texts(css("#ledger-{judge.name} .guest"))
  tallies = tab.texts(css("#ledger-{judge.name} .tally"))
  List.filled_by(guests.size, i => "{guests[i]} {tallies[i]}").join(", ")
}

// What that ranking should read, by the rules.
pub fn true_ledger(plan: Plan, judge: Court) -> Text {
  ranking(plan, judge).map(guest => "{court_name(guest)} {tally(plan, judge, guest)}").join(", ")
}

// What the five nameplates should read, by the rules.
pub fn true_verdicts(plan: Plan) -> List<Text> {
  Court.all.map(judge => match standing(plan, judge) {
    :first => "Counts himself first"
    :level_with(rival) => "Level with {court_name(rival)}"
    :below(rival) => "Below {court_name(rival)}!"
  })
}

pub fn spot_names(tab: BrowserTab) -> Text {
  List.filled_by(6, i => tab.name_of(css("#spot-{i}"))).join(", ")
}

// The spots' names at the gate of a new ordinary summit.
pub const draft_gate =
  "First: Karsk, Early: Lull, On time: Aubrenne, Late: Oum, Last: Hrimm, Peacocks: nobody"

// The same, once Lull and Hrimm have traded places.
pub const traded_gate =
  "First: Karsk, Early: Hrimm, On time: Aubrenne, Late: Oum, Last: Lull, Peacocks: nobody"

pub fn show(tab: BrowserTab, ceremony: Str) { tab.click(css("[role=tab]", showing: ceremony)) }

pub fn swap(tab: BrowserTab, ceremony: Str, from: Str, to: Str) {
  show(tab, ceremony)
  tab.click(from)
  tab.click(to)
}

pub fn please_everyone_on_monday(tab: BrowserTab) {
  swap(tab, "Gate", "Early: Lull", "Last: Hrimm")
  swap(tab, "Bows", "To the waist: Aubrenne", "To the floor: Karsk")
  swap(tab, "Bows", "A nod: Oum", "An eyebrow: Lull")
  swap(tab, "Fire", "In the draft: Hrimm", "By the fire: Oum")
}

// This takes 5 cards, and leaves Aubrenne, Lull and Hrimm level with another guest.
pub fn appease_everyone_on_monday(tab: BrowserTab) {
  swap(tab, "Gate", "Early: Lull", "Peacocks: nobody")
  swap(tab, "Bows", "To the waist: Aubrenne", "Peacocks: nobody")
  swap(tab, "Fire", "In the draft: Hrimm", "By the fire: Oum")
  swap(tab, "Fire", "Warm: Lull", "Peacocks: nobody")
}

pub fn reach_tuesday() -> BrowserTab {
  tab = begin()
  please_everyone_on_monday(tab)
  tab.click("Hold the ceremonies")
  tab.click("Send the couriers")
  tab
}

// Takes the chamberlain's moves until he has none.
pub fn follow_advice(tab: BrowserTab) {
  tab.click("Ask the old chamberlain")
  while tab.is_visible("Arrange it so") {
    tab.click("Arrange it so")
    tab.click("Ask the old chamberlain")
  }

  tab.click("Thank him")
}
