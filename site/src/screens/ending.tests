import test_tabs { BrowserTab, css, open_tab }
import ../prose/reader { read_clause_about, read_facts }
import ../rules/agenda { Agenda }
import ../rules/dispatch { Event }
import ../rules/plan { Lineup, Move }
import ../rules/samples { summit_after }
import ../saves { made_up_save, open_save, open_summit }
import ../steps { begin, follow_advice, please_everyone_on_monday, swap, true_ledger }

with test_tabs

// Opens the ending of a summit at which nothing was demanded.
fn open_signed(thursday: Plan) -> BrowserTab {
  open_save(made_up_save(:signed, thursday, Agenda(:thursday)))
}

test "four days played through end in five histories, each won by its own court" {
  set_time_limit(2m)
  tab = begin()
  for _ in 0..3 {
    follow_advice(tab)
    tab.click("Hold the ceremonies")
    tab.click("Send the couriers")
    tab.click("Prepare the afternoon")
  }

  follow_advice(tab)
  tab.click("Hold the ceremonies")
  tab.click("Sign the treaty")
  expect tab.has_text(css(".lede"), "first on 4 of your 4 afternoons")
  for court in Court.all {
    expect tab.has_text(css("#history-{court.name}"), "{court_name(court)} won the war")
  }
}

test "a history's facts and picture come from Thursday as it was staged" {
  tab = open_signed(Agenda(:thursday).solution)
  expect tab.has_text(
    css("#history-hrimm .evidence"),
    "Ottar was given a harp, while Oum was given a thimble.",
  )
  expect tab.texts(css("#history-hrimm figcaption"))
    == ["The signatories, in order of greatness: Hrimm 18, Karsk 12, Aubrenne 9, Lull 8, Oum 3."]
  expect tab.attribute(css("#history-hrimm .plate div:has(.hrimm)"), "style") == "flex-grow: 16;"
  expect tab.attribute(css("#history-hrimm .plate div:has(.karsk)"), "style") == "flex-grow: 7;"
  expect tab.texts(css(".entry"))[0]
    == "The arrivals. Karsk arrived first; Hrimm arrived early; Aubrenne arrived on time; Oum arrived late; Lull arrived last."
  expect tab.count(css(".footnote")) == 0
  expect tab.texts(css(".signature")) == ["Aubrenne", "Lull", "Hrimm", "Karsk", "Oum"]
}

test "a tie is signed, and is explained away in a footnote" {
  var plan = Agenda(:thursday).solution
  for ceremony in [Ceremony.bows, :gifts, :toasts, :portrait] {
    plan.apply(ceremony, Move { guest: :aubrenne, place: none })
  }

  tab = open_signed(plan)
  expect tab.has_text(css(".lede"), "first on 3 of your 4 afternoons")
  expect tab.has_text(css("#history-aubrenne .footnote"), "ranks Lull as his equal")
  expect tab.texts(css(".entry"))[1].starts_with("The bows. Aubrenne was nowhere to be seen;")
}

test "a saved treaty that slights someone isn't believed" {
  forged = made_up_save(:signed, Plan.draft(:thursday), Agenda(:thursday))
  expect open_save(forged).is_visible("Receive the ambassadors")

  // Nor is it by a tab that's open already, and hears of it.
  tab = open_tab("/", browser: "other")
  tab.store(:local, "summit", forged)
  expect tab.is_visible("Receive the ambassadors")
}

test "a day that was won with a tie isn't counted among the triumphs" {
  set_time_limit(2m)
  tab = begin()
  please_everyone_on_monday(tab)
  swap(tab, "Bows", "To the floor: Aubrenne", "Peacocks: nobody")
  for _ in 0..3 {
    tab.click("Hold the ceremonies")
    tab.click("Send the couriers")
    tab.click("Prepare the afternoon")
    follow_advice(tab)
  }

  tab.click("Hold the ceremonies")
  tab.click("Sign the treaty")
  expect tab.has_text(css(".lede"), "first on 3 of your 4 afternoons")
}

test "after any summit, the five histories and the daybook are true of its Thursday" {
  set_time_limit(2m)
  summit = summit_after(4, each(0..6))
  (tab, plan) = (open_summit(summit), summit.plan)
  for court in Court.all {
    history = "#history-{court.name}"
    dispatch = Dispatch(plan, court)
    told = read_facts(tab.texts(css("{history} .evidence")).join(" "), court, book(court).hero)
    expect Set.of(told) == Set.of(dispatch.events)
    expect tab.texts(css("{history} .footnote")).first() == footnote(dispatch)
    expect tab.texts(css("{history} figcaption"))
      == ["The signatories, in order of greatness: {true_ledger(plan, court)}."]
  }

  entries = tab.texts(css(".entry"))
  for index, ceremony in Ceremony.all {
    (_, some(clauses)) = entries[index].cut_text(". ") else panic("no heading: {entries[index]}")
    noted = clauses[..clauses.size - 1].split_text("; ")
      .list()
      .map(words => read_clause_about(ceremony, words))
    expect Set.of(noted) == Set.of(Court.all.map(guest => Event {
      ceremony,
      guest,
      place: plan.place_of(ceremony, guest),
    }))
  }
}

test "a printout ends with the daybook, so that no blank space spills onto another sheet" {
  tab = open_summit(summit_after(4, 1))
  tab.resize(each(720, 1000), 1000)
  tab.set_printing(true)
  (whole, last) = (tab.bounding_box(css("html")), tab.bounding_box(css("#daybook")))
  expect whole.y + whole.height == last.y + last.height
}

test "at no width does a caption break between a court and its count" {
  set_time_limit(2m)
  tab = open_summit(summit_after(4, 1))
  for width in 320..=1280 by 40 {
    tab.resize(width, 800)
    heights = tab.bounding_boxes(css(".signatory")).map(box => box.height)
    expect heights.size == 25 and heights.all(height => height < 20.0)
  }
}

test "a historian whose ambassador had nothing to boast of tells what earned him most" {
  lineups = [
    Lineup.in_order([:karsk, :hrimm, :lull, :oum, :aubrenne]),
    Lineup.in_order([:hrimm, :lull, :karsk, :oum, :aubrenne], away: :aubrenne),
    Lineup.in_order([:karsk, :aubrenne, :hrimm, :lull, :oum], away: :aubrenne),
    Lineup.in_order([:aubrenne, :hrimm, :oum, :karsk, :lull]),
    Lineup.in_order([:karsk, :oum, :lull, :aubrenne, :hrimm], away: :karsk),
    Lineup.in_order([:aubrenne, :hrimm, :karsk, :lull, :oum], away: :aubrenne),
  ]
  tab = open_save(made_up_save(:night, Plan { day: :thursday, lineups }, Agenda(:thursday)))
  expect tab.texts(css("#letter-lull .news"))
    == ["I arrived on time. Those who are early are, in effect, the staff."]
  tab.click("Sign the treaty")
  expect tab.texts(css("#history-lull .evidence"))
    == ["The Count arrived on time. Those who are early are, in effect, the staff."]
  expect tab.has_text(css("#history-lull .footnote"), "ranks Aubrenne as his equal")
}

test "a letter has a moral after its last place, and a history has one after each" {
  tab = open_save(made_up_save(:night, Agenda(:thursday).solution, Agenda(:thursday)))
  facts: List<Text> = [
    "received a bow to the floor, while Oum received one raised eyebrow.",
    "was given an elephant, while Oum was given a thimble.",
    "was toasted for half an hour, while Hrimm was toasted in one word.",
    // Oum, at the far left, fared as badly, but Hrimm is earlier in the courts' order.
    "was painted in the very center, while Hrimm was painted at the far right.",
  ]
  expect tab.texts(css("#letter-aubrenne .news")) == [
    "I {facts[0]}",
    "I {facts[1]}",
    "I {facts[2]}",
    "I {facts[3]} The sun is not found at the edge of things.",
  ]

  tab.click("Sign the treaty")
  history: List<Text> = [
    "The Marquis {facts[0]} Rank is measured in other people’s spines.",
    "The Marquis {facts[1]} It is the size that counts, and not the thought.",
    "The Marquis {facts[2]} Great subjects take time.",
    "The Marquis {facts[3]} The sun is not found at the edge of things.",
  ]
  expect tab.texts(css("#history-aubrenne .evidence")) == [history.join(" ")]
}

test "neither a letter nor a history draws a moral from the peacocks" {
  var plan = Agenda(:thursday).solution
  plan.apply(:portrait, Move { guest: :aubrenne, place: none })
  tab = open_save(made_up_save(:night, plan, Agenda(:thursday)))
  expect tab.texts(css("#letter-aubrenne .news"))[2..] == [
    "I was toasted for half an hour, while Hrimm was toasted in one word. Great subjects take time.",
    "During the portrait, I alone was shown the peacocks.",
  ]

  tab.click("Sign the treaty")
  expect tab.has_text(css("#history-aubrenne figcaption"), "Aubrenne 15, Lull 8, Karsk 8,")
  expect tab.texts(css("#history-aubrenne .evidence"))[0].ends_with(
    "Great subjects take time. During the portrait, the Marquis alone was shown the peacocks."
  )
}
