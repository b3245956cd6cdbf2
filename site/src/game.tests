import test_tabs { BrowserTab, css, open_tab }
import ./rules/summit { Phase }
import ./rules/samples { frugal_monday, summit_after, summit_staged, won_alone }
import ./saves { open_summit, save_elsewhere, saved_summit }
import ./steps { begin, please_everyone_on_monday, swap }

with test_tabs

test "a move in a tab that's still on Monday leaves Thursday's plan alone" {
  tab = begin()
  thursday = summit_staged(3, :as_advised)
  save_elsewhere(tab, thursday, is_heard: false)
  swap(tab, "Gate", "Early: Lull", "Last: Hrimm")
  expect saved_summit(tab) == thursday
  expect tab.is_visible("Thursday: the peace") and tab.is_disabled("Undo")
}

fn summit_in(phase: Phase, days: Int) -> Summit {
  if phase == :signed { return summit_after(4, days) }
  if phase == :morning { return summit_after(days, days) }
  var staged = summit_staged(days, :agreeable)
  if phase == :night { staged.hold_ceremonies() }
  staged
}

test "a tab that hears of a saved summit shows what a tab that opens it does" {
  set_time_limit(2m)
  newer = summit_in(Phase.all[each(0..4)], each(0, 3))
  tab = open_tab("/")
  save_elsewhere(tab, newer)
  expect tab.screen() == open_summit(newer).screen()
}

// Presses a button, and sees through the move or the question that it begins.
fn go_through_with(tab: BrowserTab, label: Str) {
  tab.press_in(css("button", text: label), "enter")
  if tab.count(css(".held")) > 0 {
    tab.press_in(css("#spot-{if label == "First" { 1 } else { 0 }}"), "enter")
  }

  if tab.texts(css("dialog button")).last() is some(yes) { tab.press_in(yes, "enter") }
}

test "no button on any screen changes a summit that its tab hasn't shown" {
  set_time_limit(2m)
  phase = Phase.all[each(0..4)]

  // Monday morning has a screen of its own.
  shown = summit_in(phase, if phase == :morning { each(0..2) } else { 0 })
  newer = summit_in(Phase.all[each(0..4)], 3)
  tab = open_summit(shown)
  for label in tab.texts(css("button")) {
    save_elsewhere(tab, shown)
    tab.reload()

    // This leaves something for Undo to take back.
    if shown.phase == :afternoon { go_through_with(tab, "Late") }
    save_elsewhere(tab, newer, is_heard: false)
    go_through_with(tab, label)
    expect saved_summit(tab) == newer
  }
}

test "a frugal tab that has fallen behind neither puts cards back nor gets advice for nothing" {
  tab = open_summit(frugal_monday())
  swap(tab, "Gate", "Early: Lull", "Last: Hrimm")
  var newer = won_alone(frugal_monday(), 1, 0)
  newer.prepare()
  save_elsewhere(tab, newer, is_heard: false)
  tab.click(each("Put the morning’s cards back", "Ask the old chamberlain"))
  expect saved_summit(tab) == newer
  expect tab.is_visible("Tuesday: the prisoners") and not tab.is_visible("Thank him")
}

test "advice that's opened in one tab stays on the account when another moves" {
  first = open_summit(frugal_monday())
  second = open_tab("/")
  first.click("Ask the old chamberlain")
  swap(second, "Gate", "Early: Lull", "Last: Hrimm")
  second.click("Undo")
  expect saved_summit(first).budgets.map(budget => budget.was_chamberlain_asked) == [true]
}

test "the game goes on when it can't be saved, and is saved once it can be" {
  tab = begin()
  tab.set_storage_full(true)
  please_everyone_on_monday(tab)
  tab.click("Hold the ceremonies")
  expect tab.is_visible("Your changes couldn't be saved on this device.")
  tab.set_storage_full(false)
  tab.click("Send the couriers")
  expect saved_summit(tab).plan.day == :tuesday
}
