import random
import test_tabs { BrowserTab, css, open_tab }
import ../rules/protocol { Ceremony }
import ../rules/samples { hardest_thursday, summit_staged }
import ../saves { made_up_save, open_costly_thursday, open_save, open_summit, saved_text }
import ../steps {
  begin, begin_on_phone, follow_advice, please_everyone_on_monday, show, spot_names, swap,
}

with test_tabs

test "the chamberlain's advice changes nothing until it's accepted" {
  tab = begin()
  before = saved_text(tab)
  tab.click("Ask the old chamberlain")
  expect tab.has_text(css(".remark"), "is 7 cards away")
  tab.click("Thank him")
  expect saved_text(tab) == before and tab.is_disabled("Undo")
  follow_advice(tab)
  expect tab.texts(css(".verdict")) == List.filled(5, "Counts himself first")
  expect tab.count(css(".unmet")) == 0
}

test "he has nothing to offer once the stage wins, whichever way it does" {
  tab = begin()
  please_everyone_on_monday(tab)
  tab.click("Ask the old chamberlain")
  expect tab.texts(css(".remark")) == ["“The stage is already there, and I have nothing to offer.”"]
  expect tab.texts(css("dialog button")) == ["Thank him"]
}

test "he keeps the player's work, and finishes it" {
  tab = begin()
  swap(tab, "Gate", "Early: Lull", "Last: Hrimm")
  gate = spot_names(tab)
  swap(tab, "Bows", "To the waist: Aubrenne", "To the floor: Karsk")
  swap(tab, "Bows", "A nod: Oum", "An eyebrow: Lull")
  bows = spot_names(tab)
  tab.click("Ask the old chamberlain")
  expect tab.has_text(css(".remark"), "is 2 cards away")
  tab.click("Thank him")

  follow_advice(tab)
  expect tab.is_visible("By the fire: Hrimm")
  expect tab.is_visible("In the draft: Oum") or tab.is_visible("Peacocks: Oum")
  tab.click("Gate")
  expect spot_names(tab) == gate
  tab.click("Bows")
  expect spot_names(tab) == bows
}

test "each move that he names is the one that's made and shown, and Undo takes it back" {
  set_time_limit(2m)
  tab = open_summit(summit_staged(each(2, 3), :careless))
  var places = List<Text>()
  tab.click("Ask the old chamberlain")
  while tab.is_visible("Arrange it so") {
    [guest, named, place] = tab.texts(css("dialog dd")) else panic("a move has three parts")
    places.push(place)
    before = tab.texts(css(".tally"))
    tab.click("Arrange it so")
    ceremony = Ceremony.all.first_where(at => capitalized(ceremony_name(at)) == named)
      else panic("no such ceremony")
    expect tab.texts(css("[role=tab][aria-selected=true]")) == [capitalized(ceremony.name)]
    expect tab.is_visible("{place}: {guest}")

    tab.click("Undo")
    expect tab.texts(css(".tally")) == before and not tab.is_visible("{place}: {guest}")
    tab.click("Ask the old chamberlain")
    tab.click("Arrange it so")
    tab.click("Ask the old chamberlain")
  }

  expect places.has("Peacocks") and places.any(place => place != "Peacocks")
  expect tab.count(css(".unmet, .optional")) == 0
}

test "he falls silent when another tab changes the stage that he was looking at" {
  first = begin()
  first.click("Ask the old chamberlain")
  expect first.is_visible("Arrange it so")
  swap(open_tab("/"), "Gate", "Early: Lull", "Last: Hrimm")
  expect not first.is_visible("Arrange it so")
}

test "he answers on the hardest stage that's known" {
  set_time_limit(2m)
  (stage, agenda) = hardest_thursday()
  tab = open_save(made_up_save(:afternoon, stage, agenda))
  tab.click("Ask the old chamberlain")
  expect tab.has_text(css(".remark"), "is 16 cards away")
}

fn monday_or_frugal_thursday(is_thursday: Bool) -> BrowserTab {
  if is_thursday { open_costly_thursday() } else { begin() }
}

// The browser scrolls by whole pixels, so a fraction of one may be cut off.
fn is_in_sight(tab: BrowserTab, selector: Str, window_height: Int) -> Bool {
  box = tab.bounding_box(css(selector))
  box.y > -1.0 and box.y + box.height < F64(window_height) + 1.0
}

fn scrolled(tab: BrowserTab) -> F64 { -tab.bounding_box(css("html")).y }

test "on a phone held sideways, his move is made in sight, with its ceremony and the focus" {
  set_time_limit(2m)
  tab = monday_or_frugal_thursday(each(false, true))
  tab.resize(844, 390)
  tab.click("Ask the old chamberlain")
  [guest, _, place] = tab.texts(css("dialog dd")) else panic("a move has three parts")
  expect not is_in_sight(tab, "#stage", 390)
  tab.click("Arrange it so")
  expect ["#stage", "[aria-selected=true]", ":focus"].all(part => is_in_sight(tab, part, 390))
  expect tab.is_focused("{place}: {guest}")
}

test "on a phone held sideways, Undo takes back his move without scrolling to the stage" {
  set_time_limit(2m)
  tab = begin_on_phone(844, 390)
  please_everyone_on_monday(tab)
  swap(tab, "Gate", "Last: Lull", "Peacocks: nobody")
  show(tab, "Fire")
  tab.tap("Ask the old chamberlain")
  expect tab.has_text(css(".remark"), "is 1 card away")
  expect tab.texts(css("dialog dd")) == ["Lull", "The arrivals", "Last"]
  tab.tap("Arrange it so")
  expect tab.is_focused("Last: Lull") and is_in_sight(tab, "#stage", 390)

  tab.scroll_by(css("#stage"), 0.0, 450.0)
  before = scrolled(tab)
  tab.tap("Undo")
  expect tab.is_visible("Peacocks: Lull")
  expect scrolled(tab) == before and not is_in_sight(tab, "#stage", 390)
}

test "where the stage is in sight already, his move neither scrolls nor takes the focus" {
  set_time_limit(2m)
  tab = monday_or_frugal_thursday(each(false, true))
  (width, height) = [(1280, 800), (390, 800)][each(0..2)]
  tab.resize(width, height)
  tab.scroll_by(css("#stage"), 0.0, if width == 390 { 200.0 } else { 0.0 })
  tab.click("Ask the old chamberlain")
  before = scrolled(tab)
  tab.click("Arrange it so")
  expect scrolled(tab) == before and tab.is_focused("Ask the old chamberlain")
}

test "in any window, his move leaves the stage and the focus in sight, and scrolls only if it must" {
  set_time_limit(2m)
  tab = monday_or_frugal_thursday(each(false, true))
  tab.set_reduced_motion(true)
  var rng = random.new(1)
  for _ in 0..16 {
    (width, height) = (320 + rng.below(1100), [320, 360, 430, 600, 800][rng.below(5)])
    tab.resize(width, height)

    // The wheel may have taken the page anywhere since the keyboard reached him.
    tab.focus("Ask the old chamberlain")
    tab.scroll_by(css("main"), 0.0, F64(rng.below(800) - 400))
    tab.press("enter")
    (before, was_in_sight) = (scrolled(tab), is_in_sight(tab, "#stage", height))
    tab.press_in("Arrange it so", "enter")
    expect is_in_sight(tab, "#stage", height) and is_in_sight(tab, ":focus", height)
    expect tab.count(css(".theater :focus")) == 1
      or not tab.bounding_box(css(":focus")).overlaps(tab.bounding_box(css(".theater")))
    expect scrolled(tab) == before or not was_in_sight
    tab.press_in("Undo", "enter")
  }
}
