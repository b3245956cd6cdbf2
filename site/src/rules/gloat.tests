import ./customs { custom_of }
import ./plan { Lineup, Move }
import ./protocol { Day }
import ./ranking { standing }
import ./samples { agreeable_afternoon, careless_afternoon, happy_monday }

// Karsk has gone from halfway to the door to the draft.
fn drafty_tuesday() -> Plan {
  var tuesday = Plan { ..happy_monday(), day: :tuesday }
  tuesday.apply(:fire, Move { guest: :karsk, place: 4 })
  tuesday
}

const karsk_halfway = Event { ceremony: :fire, guest: :karsk, place: 2 }

test "he doesn't gloat over a ceremony that he missed yesterday, though one who saw it does" {
  var monday = happy_monday()
  expect greatest_fall(monday, drafty_tuesday(), :hrimm) == karsk_halfway
  monday.apply(:fire, Move { guest: :hrimm, place: none })
  expect greatest_fall(monday, drafty_tuesday(), :hrimm) is none
  expect greatest_fall(monday, drafty_tuesday(), :lull) == karsk_halfway
}

test "a greater fall that he didn't see gives way to a lesser one that he did" {
  var monday = happy_monday(), tuesday = drafty_tuesday()
  tuesday.apply(:gate, Move { guest: :oum, place: 4 })
  expect greatest_fall(monday, tuesday, :hrimm) == karsk_halfway
  monday.apply(:fire, Move { guest: :hrimm, place: none })
  expect greatest_fall(monday, tuesday, :hrimm) == Event { ceremony: :gate, guest: :oum, place: 3 }
}

test "the peacocks are no place to fall from, or to" {
  var monday = happy_monday(), tuesday = drafty_tuesday()
  if each(false, true) {
    monday.apply(:fire, Move { guest: :karsk, place: none })
  } else {
    tuesday.apply(:fire, Move { guest: :karsk, place: none })
  }

  expect standing(tuesday, :hrimm) == :first and greatest_fall(monday, tuesday, :hrimm) is none
}

test "nobody falls from the clerks' draft of a ceremony that wasn't held yesterday" {
  var tuesday = Plan { ..happy_monday(), day: :tuesday }
  tuesday.lineups[Int(Ceremony.gifts)] = Lineup.in_order([:hrimm, :oum, :karsk, :aubrenne, :lull])
  expect Dispatch(tuesday, :hrimm).events.has(Event { ceremony: :gifts, guest: :lull, place: 4 })
  expect greatest_fall(happy_monday(), tuesday, :hrimm) is none
}

// README.md's rules, taken a ceremony at a time.
fn slow_gloat(yesterday: Plan, today: Plan, author: Court) -> Event? {
  if standing(today, author) is :below(_) { return none }
  var chosen: Event? = none, greatest = 0
  for ceremony in yesterday.day.ceremonies() {
    custom = custom_of(author, ceremony) else continue
    if yesterday.lineup(ceremony).away == author { continue }
    for told in Dispatch(today, author).about(ceremony) {
      now = told.place else continue
      before = yesterday.lineup(ceremony).place_of(told.guest) else continue
      drop = (Int(custom.marks(before)) - custom.marks(now)) * if custom.is_chief { 2 } else { 1 }
      if told.guest != author and drop > greatest {
        chosen = Event { ceremony, guest: told.guest, place: before }
        greatest = drop
      }
    }
  }

  chosen
}

test "the gloat is the one that a slow model chooses" (seed: Int, other_seed: Int) {
  night = each(0..3)
  (earlier, later) = (Day.all[night], Day.all[night + 1])
  yesterday = agreeable_afternoon(earlier, seed)
  for today in [agreeable_afternoon(later, other_seed), careless_afternoon(later, other_seed)] {
    for author in Court.all {
      expect greatest_fall(yesterday, today, author) == slow_gloat(yesterday, today, author)
    }
  }
}
