// The night's gloats, in summits that all begin with the same Monday.
import test_tabs { BrowserTab, css }
import ../prose/names { court_name }
import ../rules/agenda { Agenda }
import ../rules/plan { Lineup, Plan }
import ../rules/protocol { Court }
import ../rules/samples { monday_of, won_alone }
import ../rules/summit { Summit }
import ../saves { made_up_save, open_save, open_summit, save_before_gloats }
import ../steps { begin, count, please_everyone_on_monday, reach_tuesday, swap }

with test_tabs

// This is the one that please_everyone_on_monday stages.
fn monday() -> Plan {
  monday_of(
    Lineup.in_order([:karsk, :hrimm, :aubrenne, :oum, :lull]),
    Lineup.in_order([:aubrenne, :hrimm, :karsk, :lull, :oum]),
    Lineup.in_order([:hrimm, :lull, :karsk, :aubrenne, :oum]),
  )
}

fn tuesday_afternoon() -> BrowserTab {
  tab = reach_tuesday()
  tab.click("Prepare the afternoon")
  tab
}

// Each gloat on the page, as in "Karsk: Oum arrived late".
fn gloats(tab: BrowserTab) -> List<Text> {
  expect tab.count(css(".conclusion")) == 5
  Court.all.flat_map(author => {
    letter = tab.texts(css("#letter-{author.name}")).join(" ")
    pieces = letter.split_text("Only yesterday, ").list()
    pieces[1..].map(piece => "{court_name(author)}: {piece.cut('.').0}")
  })
}

fn put_karsk_in_the_draft(tab: BrowserTab) { swap(tab, "Fire", "Mild: Karsk", "In the draft: Oum") }

fn bring_karsk_back(tab: BrowserTab) { swap(tab, "Fire", "In the draft: Karsk", "Mild: Oum") }

const over_karsk: List<Text> = [
  "Lull: Karsk sat halfway to the door",
  "Hrimm: Karsk sat halfway to the door",
]

test "nobody gloats on Monday, or on Tuesday if nothing is moved" {
  tab = begin()
  please_everyone_on_monday(tab)
  tab.click("Hold the ceremonies")
  expect gloats(tab) == []
  tab.click("Send the couriers")
  tab.click("Prepare the afternoon")
  tab.click("Hold the ceremonies")
  expect gloats(tab) == []
}

test "a gloat comes before the moral and outlasts a reload, and a rehearsal isn't yesterday" {
  tab = tuesday_afternoon()
  put_karsk_in_the_draft(tab)
  tab.click("Hold the ceremonies")
  for _ in 0..2 {
    expect gloats(tab) == over_karsk
    expect tab.texts(css("#letter-hrimm .news")) == [
      "I arrived early, while Lull arrived last.",
      "I sat nearest the fire, while Karsk sat in the draft. Only yesterday, Karsk sat halfway to the door. Words can lie, but warm feet cannot.",
    ]
    tab.reload()
  }

  tab.click("Stage the day again")
  bring_karsk_back(tab)
  tab.click("Hold the ceremonies")
  expect gloats(tab) == []
}

test "the old place may be better than the author's own, and the fallen guest only complains" {
  tab = tuesday_afternoon()
  swap(tab, "Fire", "By the fire: Hrimm", "In the draft: Oum")
  tab.click("Hold the ceremonies")
  expect gloats(tab) == ["Lull: Hrimm sat nearest the fire"]
  expect tab.has_text(css("#letter-hrimm"), "I sat in the draft, while Oum sat nearest the fire.")
  expect tab.texts(css("#letter-hrimm .verdict")) == ["Below Oum!"]
}

test "he takes the greatest fall by his own count, even if he's only level" {
  tab = tuesday_afternoon()
  swap(tab, "Gate", "Last: Lull", "Late: Oum")
  swap(tab, "Fire", "Chilly: Aubrenne", "In the draft: Oum")
  tab.click("Hold the ceremonies")
  expect gloats(tab) == [
    "Lull: Aubrenne sat where it was chilly",
    "Hrimm: Aubrenne sat where it was chilly",
    "Karsk: Oum arrived late",
  ]
  expect tab.texts(css("#letter-lull .verdict")) == ["Level with Oum"]
}

test "of two equal falls, he takes the one at the earlier ceremony" {
  tab = tuesday_afternoon()
  swap(tab, "Gate", "On time: Aubrenne", "Last: Lull")
  swap(tab, "Fire", "Chilly: Aubrenne", "In the draft: Oum")
  tab.click("Hold the ceremonies")
  expect gloats(tab) == ["Hrimm: Aubrenne arrived on time", "Karsk: Aubrenne arrived on time"]
}

test "on Wednesday, Tuesday's fall is old news, and a new one is measured from Tuesday" {
  // This Tuesday has no demands, so that the one trade lets the couriers go.
  tuesday = Plan { ..monday(), day: :tuesday }
  tab = open_save(made_up_save(:afternoon, tuesday, Agenda(:tuesday), earlier_days: [monday()]))
  put_karsk_in_the_draft(tab)
  tab.click("Hold the ceremonies")
  tab.click("Send the couriers")
  tab.click("Prepare the afternoon")
  tab.click("Hold the ceremonies")
  expect gloats(tab) == []
  tab.click("Stage the day again")
  bring_karsk_back(tab)
  tab.click("Hold the ceremonies")
  expect gloats(tab) == ["Lull: Oum sat halfway to the door"]
  expect tab.texts(css("#letter-hrimm .verdict")) == ["Below Lull!"]
}

test "they gloat in a frugal summit too" {
  var summit = Summit()
  summit.begin_frugally(monday().lineups)
  tab = open_summit(won_alone(summit, 1, 0))
  tab.click("Prepare the afternoon")
  put_karsk_in_the_draft(tab)
  expect count(tab).starts_with("2 of ")
  tab.click("Hold the ceremonies")
  expect gloats(tab) == over_karsk
}

test "they gloat in a summit that was saved earlier, whose margins are as they were" {
  tab = open_save(save_before_gloats)
  expect gloats(tab) == over_karsk
  expect tab.texts(css("#letter-lull .margin, #letter-hrimm .margin")) == [
    "He does not mention that Hrimm sat nearest the fire.",
    "He does not mention that Karsk arrived first, or that Lull was given an elephant.",
  ]
}
