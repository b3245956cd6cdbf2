// What the stage shows. How it answers a press is in pressing.tests.
import test_tabs { css }
import ../rules/samples { summit_staged }
import ../saves { open_costly_thursday, open_summit, save_elsewhere, saved_summit }
import ../steps { begin, draft_gate, ledger, show, spot_names, swap, traded_gate }

with test_tabs

test "choosing a guest shows what each place is worth to him, and choosing a place swaps" {
  tab = begin()
  tab.click("Early: Lull")
  expect tab.texts(css(".worth")) == ["+0", "+2", "+4", "+6", "+8"]
  tab.click("Last: Hrimm")
  expect spot_names(tab) == traded_gate
  expect tab.attribute(css("#actor-lull"), "style") == "left: 71.5%;"
  expect ledger(tab, :lull) == "Lull 11, Oum 10, Aubrenne 5, Hrimm 2, Karsk 2"
  tab.reload()
  expect tab.is_visible("Last: Lull")
}

test "a lesser custom shows single marks, and a ceremony that he doesn't count shows none" {
  tab = begin()
  tab.click("Last: Hrimm")
  expect tab.texts(css(".worth")) == ["+4", "+3", "+2", "+1", "+0"]
  tab.press("escape")
  tab.click("On time: Aubrenne")
  expect tab.count(css(".held")) == 1 and tab.count(css(".worth")) == 0
}

test "a guest among the peacocks neither counts the ceremony nor is counted in it" {
  tab = begin()
  tab.click("Early: Lull")
  tab.click("Peacocks: nobody")
  expect ledger(tab, :lull) == "Oum 4, Lull 3, Karsk 2, Aubrenne 1, Hrimm 0"
  expect ledger(tab, :karsk) == "Karsk 12, Aubrenne 6, Hrimm 3, Oum 3, Lull 0"
  expect tab.texts(css(".missed")) == ["The last arrival unseen"]
  tab.click("Peacocks: Lull")
  tab.click("Early: nobody")
  expect spot_names(tab) == draft_gate
}

test "a guest is red in the face for just as long as he's slighted" {
  tab = begin()
  expect tab.count(css("#actor-lull .flush")) == 1 and tab.count(css("#actor-karsk .flush")) == 0
  tab.click("Early: Lull")
  tab.click("Last: Hrimm")
  expect tab.count(css("#actor-lull .flush")) == 0
}

test "just the rewritten guests are marked, each with what his card said that morning" {
  tab = open_costly_thursday()
  swap(tab, "Toasts", "An hour: Lull", "A word: nobody")
  expect tab.texts(css(".old-card")) == ["was An hour"]
  swap(tab, "Toasts", "Half an hour: Karsk", "Peacocks: Hrimm")
  expect tab.texts(css("#actor-hrimm .old-card")) == ["was Peacocks"]
  expect tab.texts(css("#actor-karsk .old-card")) == ["was Half an hour"]
  expect tab.attribute("Peacocks: Karsk", "aria-describedby") == "card-karsk"
  expect tab.attribute("Ten minutes: Oum", "aria-describedby") is none
  swap(tab, "Toasts", "A word: Lull", "An hour: Hrimm")
  expect tab.count(css(".old-card")) == 2 and tab.count(css("#actor-lull .old-card")) == 0
  show(tab, "Gate")
  expect tab.count(css(".old-card")) == 0
}

test "a mark covers no prop, face, sash or plaque, at any ceremony" {
  set_time_limit(2m)
  tab = open_costly_thursday()
  var summit = saved_summit(tab)

  // Everyone moves along one place, so that all five are marked.
  var lineups = copy summit.plan.lineups
  for at, cards in summit.plan.lineups {
    for guest in Court.all {
      lineups[at].apply(Move { guest, place: (cards.place_kept_for(guest) + 1) % 5 })
    }
  }

  summit.arrange(lineups)
  save_elsewhere(tab, summit)
  tab.set_reduced_motion(true)
  tab.resize(each(320, 390, 600, 1024, 1280), 800)
  for ceremony in ["Gate", "Bows", "Fire", "Gifts", "Toasts", "Portrait"] {
    show(tab, ceremony)
    marks = tab.bounding_boxes(css(".old-card"))
    expect marks.size == 5
    for part in [".prop", ".actor .face", ".sash", ".plaque"] {
      boxes = tab.bounding_boxes(css(part))
      expect boxes.size >= 5 and not boxes.any(box => marks.any(mark => mark.overlaps(box)))
    }
  }
}

test "nobody is marked in an ordinary summit" {
  tab = begin()
  swap(tab, "Gate", "Early: Lull", "Last: Hrimm")
  expect tab.count(css(".old-card")) == 0
}

test "on a phone, neither a guest nor his sash covers a plaque, even one of two lines" {
  set_time_limit(2m)
  tab = open_summit(summit_staged(3, :as_advised))
  tab.set_reduced_motion(true)
  tab.resize(each(320, 360, 390, 430, 560), 800)
  for ceremony in tab.texts(css("[role=tab]")) {
    show(tab, ceremony)
    plaques = tab.bounding_boxes(css(".plaque"))
    for box in tab.bounding_boxes(css(".actor, .sash")) {
      expect not plaques.any(plaque => plaque.overlaps(box))
    }
  }
}
