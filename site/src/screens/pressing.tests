// What a mouse or a finger does on the stage, when the hand isn't quick or steady.
import test_tabs { BrowserTab, css, wait }
import ../steps { begin, begin_on_phone, spot_names }

with test_tabs

const draft_gate =
  "First: Karsk, Early: Lull, On time: Aubrenne, Late: Oum, Last: Hrimm, Peacocks: nobody"

const traded_gate =
  "First: Karsk, Early: Hrimm, On time: Aubrenne, Late: Oum, Last: Lull, Peacocks: nobody"

fn click_and_slip(tab: BrowserTab, target: Str, pixels: F64) {
  box = tab.bounding_box(target)
  tab.point_at(target, box.width / 2.0, box.height / 2.0)
  tab.pointer_down()
  tab.point_at(target, box.width / 2.0 + pixels, box.height / 2.0)
  tab.pointer_up()
}

test "a click counts although the mouse slips, and is one move" {
  tab = begin()
  click_and_slip(tab, "Early: Lull", each(0.0, 10.0))
  click_and_slip(tab, "Last: Hrimm", each(4.0, 5.0, 10.0))
  expect spot_names(tab) == traded_gate and tab.count(css(".held")) == 0
  tab.click("Undo")
  expect spot_names(tab) == draft_gate and tab.is_disabled("Undo")
}

test "dragging a guest forgets the one who was chosen" {
  tab = begin()
  tab.click("Early: Lull")
  tab.drag("Last: Hrimm", "First: Karsk")
  expect spot_names(tab)
    == "First: Hrimm, Early: Lull, On time: Aubrenne, Late: Oum, Last: Karsk, Peacocks: nobody"
  expect tab.count(css(".held")) == 0
}

test "a slow tap counts as a tap" {
  tab = begin_on_phone(390, 800)
  tab.tap("Early: Lull")
  tab.finger_down("Last: Hrimm", 20.0, 80.0)
  wait(each(300ms, 600ms))
  tab.finger_up()
  expect spot_names(tab) == traded_gate and tab.count(css(".held")) == 0
}

test "a finger that sets off sideways drags at once" {
  tab = begin_on_phone(390, 800)
  tab.finger_down("Early: Lull", 20.0, 80.0)
  tab.finger_move("Last: Hrimm", 20.0, 80.0)
  expect tab.count(css("#actor-lull.dragged")) == 1
  tab.finger_up()
  expect spot_names(tab) == traded_gate and tab.count(css(".held")) == 0
}

test "a finger that sets off upward scrolls, and neither moves nor chooses anyone" {
  tab = begin_on_phone(390, 800)
  tab.finger_down("Early: Lull", 20.0, 130.0)
  tab.finger_move("Early: Lull", 20.0, 10.0)
  tab.finger_up()
  expect tab.bounding_box(css("html")).y < -50.0
  expect spot_names(tab) == draft_gate and tab.count(css(".held")) == 0
}
