import ./plan { Lineup, Move }
import ./protocol { Day }
import ./samples { agreeable_afternoon, careless_afternoon, happy_monday }

test "a contented ambassador boasts of his place, and leaves out who did better" {
  expect Dispatch(happy_monday(), :lull).events == [
    Event { ceremony: :gate, guest: :lull, place: 4 },
    Event { ceremony: :gate, guest: :karsk, place: 0 },
    Event { ceremony: :fire, guest: :lull, place: 1 },
    Event { ceremony: :fire, guest: :oum, place: 4 },
  ]
  expect left_unsaid(happy_monday(), :lull) == [Event { ceremony: :fire, guest: :hrimm, place: 0 }]
}

test "he is silent about a ceremony that went badly" {
  var plan = happy_monday()
  plan.apply(:fire, Move { guest: :lull, place: 3 })
  expect Dispatch(plan, :lull).standing == :first
  expect Dispatch(plan, :lull).about(:fire).is_empty()
}

test "with nothing to boast of, he gives the earliest of the places that earned him most" {
  var plan = Plan.draft(:tuesday)
  plan.lineups[0] = Lineup.in_order([:oum, :lull, :hrimm, :karsk, :aubrenne], away: :lull)
  plan.lineups[1] = Lineup.in_order([:lull, :oum, :hrimm, :aubrenne, :karsk])
  plan.lineups[2] = Lineup.in_order([:aubrenne, :lull, :karsk, :hrimm, :oum], away: :aubrenne)
  plan.lineups[3] = Lineup.in_order([:oum, :aubrenne, :hrimm, :karsk, :lull], away: :oum)
  expect [Ceremony.gate, :fire, :gifts].all(at => honor(plan, :hrimm, :hrimm, at) == 2)
  expect Dispatch(plan, :hrimm).events == [Event { ceremony: :gate, guest: :hrimm, place: 2 }]
}

test "of a ceremony that he missed, he reports only that he missed it" {
  var plan = happy_monday()
  plan.apply(:fire, Move { guest: :lull, place: none })
  absence = Event { ceremony: :fire, guest: :lull, place: none }
  expect Dispatch(plan, :lull).about(:fire) == [absence]
  expect left_unsaid(plan, :lull).is_empty()
  expect Dispatch(plan, :hrimm).events.has(absence)
}

test "a slighted ambassador reports just where his rival did better" {
  dispatch = Dispatch(Plan.draft(:tuesday), :hrimm)
  expect dispatch.standing == :below(:lull)
  expect dispatch.about(:fire) == [
    Event { ceremony: :fire, guest: :lull, place: 1 },
    Event { ceremony: :fire, guest: :hrimm, place: 4 },
  ]
  expect dispatch.about(:bows).is_empty()
}

test "a complaint has both places wherever the rival did better, and nothing else" (
  day: Day,
  seed: Int,
) {
  plan = careless_afternoon(day, seed)
  for author in Court.all {
    dispatch = Dispatch(plan, author)
    :below(rival) = dispatch.standing else continue
    expect not dispatch.events.is_empty()
    for ceremony in Ceremony.all {
      named = Set.of(dispatch.about(ceremony).map(event => event.guest))
      was_outdone = honor(plan, author, rival, ceremony) > honor(plan, author, author, ceremony)
      expect named == if was_outdone { Set.of([author, rival]) } else { Set<Court>() }
    }
  }
}

test "a contented ambassador never passes over a ceremony that he won or missed" (
  day: Day,
  seed: Int,
) {
  plan = agreeable_afternoon(day, seed)
  for author in Court.all {
    for ceremony in day.ceremonies() {
      own = honor(plan, author, author, ceremony)
      has_won = own > 0 and Court.all.all(guest => honor(plan, author, guest, ceremony) <= own)
      if has_won or not plan.attends(ceremony, author) {
        expect Dispatch(plan, author).about(ceremony).any(event => event.guest == author)
      }
    }
  }
}
