import test_tabs { css, open_tab }
import ../prose/answers { terms }
import ../rules/ranking { puts_everyone_first, slights_nobody }
import ../rules/samples { Staging, frugal_monday, summit_staged }
import ../saves { open_summit }
import ../steps {
  begin, please_everyone_on_monday, reach_tuesday, show, spot_names, swap, traded_gate,
}

with test_tabs

test "Undo takes back one move at a time, and shows the ceremony that it was in" {
  tab = begin()
  swap(tab, "Gate", "Early: Lull", "Last: Hrimm")
  swap(tab, "Bows", "A nod: Oum", "Peacocks: nobody")
  swap(tab, "Fire", "Warm: Lull", "Warm: Lull")
  tab.click("Undo")
  expect tab.is_visible("A nod: Oum")
  tab.click("Undo")
  expect tab.is_visible("Early: Lull") and tab.is_disabled("Undo")
}

test "Undo outlasts a rehearsal, but not a reload" {
  tab = begin()
  please_everyone_on_monday(tab)
  show(tab, "Gate")
  tab.click("Hold the ceremonies")
  tab.click("Stage the day again")
  tab.click("Undo")
  expect spot_names(tab)
    == "By the fire: Oum, Warm: Lull, Mild: Karsk, Chilly: Aubrenne, In the draft: Hrimm, Peacocks: nobody"
  tab.reload()
  expect spot_names(tab) == traded_gate and tab.is_disabled("Undo")
}

test "Undo doesn't reach back into yesterday" {
  tab = reach_tuesday()
  tab.click("Prepare the afternoon")
  expect tab.is_disabled("Undo")
}

test "two tabs play one summit, and neither can undo the other's move" {
  first = begin()
  swap(first, "Gate", "Early: Lull", "Last: Hrimm")
  first.click("First: Karsk")
  second = open_tab("/")
  swap(second, "Gate", "First: Karsk", "Last: Lull")
  expect first.is_visible("Last: Karsk") and first.is_disabled("Undo")
  expect first.count(css(".held")) == 0
}

test "on any afternoon, the checklist ticks just the conditions that are met" {
  set_time_limit(2m)
  summit = summit_staged(each(0..4), Staging.all[each(0..4)])
  var met = List<Text>()
  if slights_nobody(summit.plan) { met.push("Nobody may count himself below another.") }
  met.append(summit.agenda.demands.filter(demand => demand.is_met(summit.plan)).map(terms))
  if puts_everyone_first(summit.plan) { met.push("For glory alone: all five first, with no ties.") }

  tab = open_summit(summit)
  expect tab.texts(css(".met .words")) == met
  expect tab.count(css("#checklist li")) == summit.agenda.demands.size + 2
}

test "when another tab starts over, this one leaves a ceremony that Monday doesn't have" {
  first = open_summit(summit_staged(1, :careless))
  first.click("Gifts")
  second = open_tab("/")
  second.click("Start over")
  second.click("Begin again")
  second.click("Receive the ambassadors")
  expect first.is_visible("First: Karsk")
}

test "on a narrow screen, the button that the keyboard reaches isn't behind the stage" {
  tab = begin()
  tab.resize(390, 700)
  tab.focus("Peacocks: nobody")
  tab.scroll_by(css("#stage"), 0.0, 450.0)
  tab.press("tab")
  expect tab.is_focused("Ask the old chamberlain")
  expect not tab.bounding_box(css(":focus")).overlaps(tab.bounding_box(css(".theater")))
}

test "the keyboard's focus is in sight at each control, however the window is sized and scrolled" {
  set_time_limit(2m)
  (width, height) = [(320, 640), (390, 700), (900, 1000), (740, 360), (1280, 600)][each(0..5)]
  tab = open_summit(if each(false, true) { frugal_monday() } else { summit_staged(3, :careless) })
  swap(tab, "Gate", css("#spot-1"), css("#spot-2"))
  tab.resize(width, height)
  for distance in [150.0, 300.0, 450.0, 600.0, 750.0] {
    tab.focus("Start over")
    tab.scroll_by(css("#stage"), 0.0, distance)
    while not tab.is_focused("Hold the ceremonies") {
      tab.press("tab")
      focused = tab.bounding_box(css(":focus"))
      expect 0.0 <= focused.y + focused.height / 2.0 <= F64(height)
      expect tab.count(css(".theater :focus")) == 1
        or not focused.overlaps(tab.bounding_box(css(".theater")))
    }
  }
}
