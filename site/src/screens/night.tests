import test_tabs { css }
import ../prose/reader { cut_gloat, is_eyewitness_truth, read_clause, read_facts }
import ../rules/agenda { Agenda }
import ../rules/dispatch { Event }
import ../rules/ranking { standing }
import ../rules/samples { Staging, middling_monday, summit_staged }
import ../saves { made_up_save, open_save, open_summit }
import ../steps { begin, ledger, please_everyone_on_monday, swap, true_verdicts }

with test_tabs

// This is README.md's example.
test "a good Monday sends home five boasts" {
  tab = begin()
  please_everyone_on_monday(tab)
  expect ledger(tab, :lull) == "Lull 11, Hrimm 6, Oum 6, Aubrenne 5, Karsk 2"
  expect tab.texts(css(".verdict")) == List.filled(5, "Counts himself first")
  tab.click("Hold the ceremonies")
  expect tab.texts(css("h1")) == ["Everyone came first"]
  expect tab.is_focused(css("h1"))
  expect tab.texts(css("#letter-lull .news")) == [
    "I arrived last, while Karsk arrived first.",
    "I had the second chair from the fire, while Oum sat in the draft. The best seat is the one in which a man can doze.",
  ]
  expect tab.texts(css("#letter-lull .margin"))
    == ["He does not mention that Hrimm sat nearest the fire."]
  expect tab.texts(css(".conclusion"))
      .count(line => line.contains("I was the most important person there"))
    == 5
  expect tab.is_visible("Send the couriers")
}

test "an ambassador who saw nothing that he counts will sign, but doesn't claim to be first" {
  tab = begin()
  please_everyone_on_monday(tab)
  swap(tab, "Bows", "To the floor: Aubrenne", "Peacocks: nobody")
  expect tab.texts(css(".met .words")) == ["Nobody may count himself below another."]
  expect tab.count(css(".optional")) == 1
  tab.click("Hold the ceremonies")
  expect tab.texts(css("h1")) == ["Nobody came second"]
  expect tab.texts(css("#letter-aubrenne .news"))
    == ["During the bows, I alone was shown the peacocks."]
  expect tab.has_text(css("#letter-aubrenne .conclusion"), "Nobody was put above me")
  expect tab.has_text(css("#letter-oum"), "Aubrenne was nowhere to be seen")
  expect tab.is_visible("Send the couriers")
}

test "angry dispatches can't be sent, and the day is staged again as it was left" {
  tab = begin()
  swap(tab, "Gate", "Early: Lull", "Last: Hrimm")
  tab.click("Hold the ceremonies")
  expect tab.texts(css("h1")) == ["This would mean war"]
  expect tab.has_text(
    css("#letter-aubrenne"),
    "I received a bow to the waist, while Karsk received a bow to the floor.",
  )
  expect tab.has_text(css("#letter-aubrenne .conclusion"), "ranked beneath Karsk")
  expect not tab.is_visible("Send the couriers")
  tab.click("Stage the day again")
  expect tab.is_visible("Last: Lull")
}

fn read_margin(words: Str) -> List<Event> {
  clauses = words.strip_prefix("He does not mention that ") else panic("not a margin: {words}")
  clauses[..clauses.size - 1].split_text(", or that ").list().map(read_clause)
}

test "on any night, each letter, its margin and its postscript are true of the afternoon" {
  set_time_limit(2m)
  var summit = summit_staged(each(0..4), Staging.all[each(0..4)])
  summit.hold_ceremonies()
  (tab, plan) = (open_summit(summit), summit.plan)
  for author in Court.all {
    letter = "#letter-{author.name}"
    (words, past) = cut_gloat(tab.texts(css("{letter} .news")).join(" "))
    told = read_facts(words, author, "I")
    expect Set.of(told) == Set.of(Dispatch(plan, author).events)
    expect past == gloat(summit, author)

    omitted = tab.texts(css("{letter} .margin")).flat_map(read_margin)
    expect omitted == left_unsaid(plan, author)
    expect omitted.all(event => is_eyewitness_truth(plan, author, event) and not told.has(event))

    expect tab.texts(css("{letter} .conclusion")) == [conclusion(author, standing(plan, author))]
    expect tab.has_text(css(letter), "most important") == (standing(plan, author) == :first)

    demands = summit.agenda.demands.filter(demand => demand.court == author)
    postscripts: List<Text> = demands.map(demand => if demand.is_met(plan) {
      "P.S. Your demand was met."
    } else {
      "P.S. Your demand was not met, so I cannot sign."
    })

    expect tab.texts(css("{letter} .postscript")) == postscripts
  }
}

test "on any night, the headline says how the day went, and only agreement lets the couriers go" {
  set_time_limit(2m)
  var summit = summit_staged(each(0..4), Staging.all[each(0..4)])
  summit.hold_ceremonies()
  tab = open_summit(summit)
  verdicts = tab.texts(css(".verdict"))
  expect verdicts == true_verdicts(summit.plan)

  is_slighted = verdicts.any(words => words.starts_with("Below"))
  is_agreed = not is_slighted and tab.count(css(".postscript .bad")) == 0
  is_tied = verdicts.any(words => words.starts_with("Level"))
  expect tab.is_visible("This would mean war") == is_slighted
  expect tab.is_visible("A demand has gone unmet") == (not is_slighted and not is_agreed)
  expect tab.is_visible("Nobody came second") == (is_agreed and is_tied)
  expect tab.is_visible("Everyone came first") == (is_agreed and not is_tied)
  expect tab.has_text(css(".lede"), "all five will agree") == is_agreed
  expect tab.is_visible("Send the couriers") == (is_agreed and summit.plan.day != :thursday)
  expect tab.is_visible("Sign the treaty") == (is_agreed and summit.plan.day == :thursday)
}

test "in a wide window, the buttons are in sight and clear of the letters, however far it's scrolled" {
  set_time_limit(2m)
  var summit = summit_staged(each(0, 3), :agreeable)
  summit.hold_ceremonies()
  tab = open_summit(summit)
  tab.set_reduced_motion(true)
  (width, height) = [(1280, 800), (1024, 768), (1440, 700)][each(0..3)]
  tab.resize(width, height)
  for _ in 0..5 {
    buttons = tab.bounding_box(css(".choices"))
    expect buttons.y >= 0.0 and buttons.y + buttons.height <= F64(height)
    expect not tab.bounding_boxes(css("article")).any(letter => letter.overlaps(buttons))
    tab.scroll_by(css(".choices"), 0.0, 300.0)
  }
}

test "the heading and the letters share a center" {
  set_time_limit(2m)
  var summit = summit_staged(1, :agreeable)
  summit.hold_ceremonies()
  tab = open_summit(summit)
  tab.set_reduced_motion(true)
  for width in [390, 899, 900, 1024, 1280, 1920] {
    tab.resize(width, 800)
    heading = tab.bounding_box(css("h1"))
    var left = F64(width), right = 0.0
    for letter in tab.bounding_boxes(css("article")) {
      left = min(left, letter.x)
      right = max(right, letter.x + letter.width)
    }

    // The letters lie a little askew.
    expect ((left + right) / 2.0 - (heading.x + heading.width / 2.0)).abs() < 2.0
  }
}

test "an ambassador with nothing to boast of gives the place that earned him most" {
  tab = open_save(made_up_save(:night, middling_monday(), Agenda(:monday)))
  expect tab.texts(css("#letter-hrimm .verdict")) == ["Level with Lull"]
  expect tab.texts(css("#letter-hrimm .margin")) == [
    "He does not mention that Karsk arrived first, or that Lull had the second chair from the fire.",
  ]
  expect tab.texts(css("#letter-hrimm .news"))
    == ["I sat halfway to the door. Words can lie, but warm feet cannot."]
}
