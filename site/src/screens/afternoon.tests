import test_tabs { css, open_tab }
import ../steps { begin, follow_advice, reach_tuesday, swap }

with test_tabs

test "Undo takes back one move at a time, and shows the ceremony that it was in" {
  tab = begin()
  swap(tab, "Gate", "Early: Lull", "Last: Hrimm")
  swap(tab, "Bows", "A nod: Oum", "Peacocks: nobody")
  swap(tab, "Fire", "Warm: Lull", "Warm: Lull")
  tab.click("Undo")
  expect tab.is_visible("A nod: Oum")
  tab.click("Undo")
  expect tab.is_visible("Early: Lull") and tab.is_disabled("Undo")
}

test "Undo doesn't reach back into yesterday" {
  tab = reach_tuesday()
  tab.click("Prepare the afternoon")
  expect tab.is_disabled("Undo")
}

test "two tabs play one summit, and neither can undo the other's move" {
  first = begin()
  swap(first, "Gate", "Early: Lull", "Last: Hrimm")
  first.click("First: Karsk")
  second = open_tab("/")
  swap(second, "Gate", "First: Karsk", "Last: Lull")
  expect first.is_visible("Last: Karsk") and first.is_disabled("Undo")
  expect first.count(css(".held")) == 0
}

test "the chamberlain's advice changes nothing until it's accepted" {
  tab = begin()
  tab.click("Ask the old chamberlain")
  expect tab.texts(css("dialog strong")) == ["Karsk", "Hrimm", "Aubrenne", "Oum", "Lull"]
  expect tab.texts(css("dialog li span")) == ["First", "Early", "On time", "Late", "Last"]
  tab.click("Thank him")
  expect tab.is_visible("Early: Lull")
  follow_advice(tab)
  expect tab.texts(css(".verdict")) == List.filled(5, "Counts himself first")
  expect tab.count(css(".unmet")) == 0
}
