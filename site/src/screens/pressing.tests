// What a key, a mouse or a finger does on the stage, even if the hand isn't quick or steady.
import random { Rng }
import test_tabs { BrowserTab, css, wait }
import ../prose/names { card_name, court_name }
import ../rules/plan { Lineup, Move, Plan }
import ../rules/protocol { Court, Place }
import ../steps { begin, begin_on_phone, draft_gate, spot_names, traded_gate }

with test_tabs

test "guests can be swapped by the keyboard alone" {
  tab = begin()
  tab.press_in("First: Karsk", "enter")
  tab.press("tab")
  tab.press("enter")
  expect tab.is_focused("Early: Karsk") and tab.is_visible("First: Lull")
}

test "a guest is let go by a second click, by Escape, or by a change of scene" {
  tab = begin()
  tab.click("Early: Lull")
  expect tab.count(css(".held")) == 1
  match each(0..3) {
    0 => tab.click("Early: Lull")
    1 => tab.press("escape")
    else => {
      tab.click("Bows")
      tab.click("Gate")
    }
  }

  expect tab.count(css(".held")) == 0
  tab.click("Last: Hrimm")
  expect spot_names(tab) == draft_gate
}

test "dragging a guest swaps him, and leaves nobody in hand" {
  tab = begin()
  tab.drag("Early: Lull", "Last: Hrimm")
  expect tab.is_visible("Last: Lull") and tab.is_visible("Early: Hrimm")
  expect tab.count(css(".held")) == 0
}

test "a drag changes nothing if it ends off the stage, where it began, or by Escape" {
  tab = begin()
  tab.point_at("Early: Lull", 20.0, 200.0)
  tab.pointer_down()
  tab.point_at("Last: Hrimm", 20.0, 200.0)
  expect tab.count(css(".dragged")) == 1
  match each(0..3) {
    0 => tab.point_at(css("#ledger-karsk"), 20.0, 50.0)
    1 => tab.point_at("Early: Lull", 40.0, 200.0)
    else => tab.press("escape")
  }

  tab.pointer_up()
  expect spot_names(tab) == draft_gate
  expect tab.count(css(".held")) == 0
}

fn click_and_slip(tab: BrowserTab, target: Str, pixels: F64) {
  box = tab.bounding_box(target)
  tab.point_at(target, box.width / 2.0, box.height / 2.0)
  tab.pointer_down()
  tab.point_at(target, box.width / 2.0 + pixels, box.height / 2.0)
  tab.pointer_up()
}

test "a click counts although the mouse slips, and is one move" {
  tab = begin()
  click_and_slip(tab, "Early: Lull", each(0.0, 10.0))
  click_and_slip(tab, "Last: Hrimm", each(4.0, 5.0, 10.0))
  expect spot_names(tab) == traded_gate and tab.count(css(".held")) == 0
  tab.click("Undo")
  expect spot_names(tab) == draft_gate and tab.is_disabled("Undo")
}

test "dragging a guest forgets the one who was chosen" {
  tab = begin()
  tab.click("Early: Lull")
  tab.drag("Last: Hrimm", "First: Karsk")
  expect spot_names(tab)
    == "First: Hrimm, Early: Lull, On time: Aubrenne, Late: Oum, Last: Karsk, Peacocks: nobody"
  expect tab.count(css(".held")) == 0
}

test "a right click neither moves a guest nor lets go of the one who is chosen" {
  tab = begin()
  tab.click("Early: Lull")
  tab.right_click("Last: Hrimm")
  expect spot_names(tab) == draft_gate and tab.is_disabled("Undo")
  expect tab.texts(css(".held .sash")) == ["Lull"]
  tab.click("Last: Hrimm")
  expect spot_names(tab) == traded_gate
}

// A page test has no middle button, so this gives the hand the events that one would send.
test "the middle button begins no press, and spoils no click" {
  var hand = Hand()
  _ = hand.click(1, :lull, is_by_key: false)
  hand.press_on(4, :hrimm, PointerEvent { button: 1 })
  expect not hand.is_pressed() and hand.mover() == :lull
  expect hand.click(4, :hrimm, is_by_key: false) == Move { guest: :lull, place: 4 }
}

test "on a phone, taps swap the guests, and an interrupted drag doesn't" {
  tab = begin_on_phone(390, 800)
  tab.finger_down("Early: Lull", 20.0, 80.0)
  wait(1s)
  tab.finger_move("First: Karsk", 20.0, 80.0)
  expect tab.count(css(".dragged")) == 1
  tab.cancel_touch()
  tab.tap("Early: Lull")
  tab.tap("Last: Hrimm")
  expect tab.is_visible("First: Karsk") and tab.is_visible("Last: Lull")
}

test "a slow tap counts as a tap" {
  tab = begin_on_phone(390, 800)
  tab.tap("Early: Lull")
  tab.finger_down("Last: Hrimm", 20.0, 80.0)
  wait(each(300ms, 600ms))
  tab.finger_up()
  expect spot_names(tab) == traded_gate and tab.count(css(".held")) == 0
}

test "a finger that sets off sideways drags at once" {
  tab = begin_on_phone(390, 800)
  tab.finger_down("Early: Lull", 20.0, 80.0)
  tab.finger_move("Last: Hrimm", 20.0, 80.0)
  expect tab.count(css("#actor-lull.dragged")) == 1
  tab.finger_up()
  expect spot_names(tab) == traded_gate and tab.count(css(".held")) == 0
}

test "a second finger's tap in the midst of a drag does nothing" {
  tab = begin_on_phone(390, 800)
  tab.finger_down("Early: Lull", 20.0, 80.0)
  tab.finger_move("Last: Hrimm", 20.0, 80.0)
  tab.finger_down("First: Karsk", 20.0, 80.0, finger: 2)
  tab.finger_up(finger: 2)
  tab.finger_up()
  expect spot_names(tab) == traded_gate and tab.count(css(".held")) == 0
  tab.click("Undo")
  expect spot_names(tab) == draft_gate and tab.is_disabled("Undo")
}

test "a finger that sets off upward scrolls, and neither moves nor chooses anyone" {
  tab = begin_on_phone(390, 800)
  tab.finger_down("Early: Lull", 20.0, 130.0)
  tab.finger_move("Early: Lull", 20.0, 10.0)
  tab.finger_up()
  expect tab.bounding_box(css("html")).y < -50.0
  expect spot_names(tab) == draft_gate and tab.count(css(".held")) == 0
}

// The stage's six spots are numbered from the left, and the last is the peacocks'.
fn place_at(spot: Int) -> Place? { Place.of(spot) }

fn guest_at(gate: Lineup, spot: Int) -> Court? {
  Court.all.first_where(guest => gate.place_of(guest) == place_at(spot))
}

fn names_at(gate: Lineup) -> Text {
  List
    .filled_by(6, spot => {
      "{card_name(:gate, place_at(spot))}: {guest_at(gate, spot).map(court_name) else "nobody"}"
    })
    .join(", ")
}

// What a player expects of the gate, with each earlier lineup that Undo should bring back.
type Expected { gate: Lineup, chosen: Court? = none, earlier: List<Lineup> = [] }

fn Expected.put(edit self, guest: Court, spot: Int) {
  before = copy @gate
  @gate.apply(Move { guest, place: place_at(spot) })
  if @gate != before { @earlier.push(before) }
  @chosen = none
}

fn Expected.click(edit self, spot: Int) {
  if @chosen is some(guest) { @put(guest, spot) } else { @chosen = guest_at(@gate, spot) }
}

fn Expected.drag(edit self, from: Int, to: Int) {
  if guest_at(@gate, from) is some(guest) { @put(guest, to) }
}

// A point on the stage: a spot, and pixels from its top left corner.
data Aim { spot: Int, x: F64, y: F64 }

// Presses at the first point, stays there for a while, goes through the others and lets go.
fn press_along(tab: BrowserTab, is_finger: Bool, pause: Duration, path: [Aim]) {
  for step, aim in path {
    target = css("#spot-{aim.spot}")
    match (is_finger, step) {
      (true, 0) => tab.finger_down(target, aim.x, aim.y)
      (true, _) => tab.finger_move(target, aim.x, aim.y)
      (false, _) => tab.point_at(target, aim.x, aim.y)
    }

    if step == 0 {
      if not is_finger { tab.pointer_down() }
      wait(pause)
    }
  }

  if is_finger { tab.finger_up() } else { tab.pointer_up() }
}

// In a window 390 wide, a spot is 46 pixels by 148.
fn aim_at(spot: Int, edit rng: Rng) -> Aim { Aim { spot, x: F64(3 + rng.below(40)), y: 80.0 } }

test "any press within one place is a click, any drag is one move, and a scroll is none" {
  set_time_limit(3m)
  is_finger = each(false, true)
  tab = if is_finger { begin_on_phone(390, 800) } else { begin() }
  tab.resize(390, 800)
  var rng = random.new(each(0..2))
  var expected = Expected { gate: Plan.draft(:monday).lineup(:gate) }
  for _ in 0..50 {
    start = aim_at(rng.below(6), edit rng)
    elsewhere = aim_at((start.spot + 1 + rng.below(5)) % 6, edit rng)
    nearby = Aim { ..aim_at(start.spot, edit rng), y: F64(78 + rng.below(5)) }
    above = Aim { ..start, y: -40.0 }
    pause = [0ms, 100ms, 300ms, 2s][rng.below(4)]
    match rng.below(8) {
      0 => {
        press_along(tab, is_finger, pause, [start])
        expected.click(start.spot)
      }
      1..=3 => {
        press_along(tab, is_finger, pause, [start, nearby])
        expected.click(start.spot)
      }
      4 => {
        press_along(tab, is_finger, pause, [start, elsewhere])
        expected.drag(start.spot, elsewhere.spot)
      }
      5 => {
        press_along(tab, is_finger, pause, [start, elsewhere, nearby])
        expected.drag(start.spot, start.spot)
      }
      6 if is_finger => {
        press_along(tab, is_finger, 0ms, [start, above])
        expect tab.bounding_box(css("html")).y < -50.0
        tab.scroll_by(css("#stage"), 0.0, -200.0)
      }
      else => {
        // A finger that has rested on a guest can drag him off in any direction.
        if guest_at(expected.gate, start.spot) is none { continue }
        press_along(tab, is_finger, 1s, [start, above, elsewhere])
        expected.drag(start.spot, elsewhere.spot)
      }
    }

    expect spot_names(tab) == names_at(expected.gate)
    expect tab.texts(css(".held .sash")).first() == expected.chosen.map(court_name)
  }

  for gate in reverse expected.earlier {
    tab.click("Undo")
    expect spot_names(tab) == names_at(gate)
  }

  expect tab.is_disabled("Undo") and expected.earlier.size >= 5
}
