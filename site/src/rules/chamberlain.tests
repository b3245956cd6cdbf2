import ./agenda { Agenda }
import ./protocol { Day }
import ./ranking { puts_everyone_first }
import ./samples { careless_afternoon, hardest_thursday, summit_after }

// Takes his moves until he has none, and checks that each brings the stage nearer.
fn followed(start: Plan, agenda: Agenda) -> Plan {
  var stage = start, advice = counsel(start, agenda.demands, none, agenda.solution)
  while advice.step is some(step) {
    stage = step.taken_from(stage)
    next = counsel(stage, agenda.demands, none, agenda.solution)
    expect next.cards_away < advice.cards_away
    advice = next
  }

  expect advice.cards_away == 0
  stage
}

// It needn't be the win that he first had in mind, since a trade moves a second guest, and may
// bring another one nearer.
test "from any stage, his moves end in a win" (day: Day, seed: Int) {
  set_time_limit(2m)
  agenda = summit_after(Int(day), seed).agenda
  end = followed(careless_afternoon(day, seed), agenda)
  expect puts_everyone_first(end) and agenda.is_met(end)
}

test "the hardest stage that's known is 16 cards from a win" {
  set_time_limit(2m)
  (stage, agenda) = hardest_thursday()
  expect counsel(stage, agenda.demands, none, agenda.solution).cards_away == 16
}
