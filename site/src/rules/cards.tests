import ./protocol { Day }
import ./samples { careless_afternoon }

test "a card counts while it differs, however many moves that took" {
  morning = Plan.draft(:monday)
  var stage = copy morning
  moves: List<(Move, Int)> = [
    (Move { guest: :aubrenne, place: 0 }, 2),
    (Move { guest: :karsk, place: 1 }, 3),
    (Move { guest: :hrimm, place: none }, 4),
    (Move { guest: :oum, place: 4 }, 5),
    (Move { guest: :oum, place: 3 }, 4),
  ]

  for (move, cards) in moves {
    stage.apply(:gate, move)
    expect cards_apart(morning, stage) == cards
  }
}

test "a guest who stays with the peacocks keeps his card, though his empty place is taken" {
  var morning = Plan.draft(:monday)
  morning.apply(:gate, Move { guest: :hrimm, place: none })
  stage = Step { ceremony: :gate, move: Move { guest: :oum, place: 4 } }.taken_from(morning)
  expect Court.all.filter(guest => is_rewritten(morning, stage, :gate, guest)) == [Court.oum]
}

test "a ceremony has no cards until the day that adds it" {
  morning = Plan.draft(Day.all[each(0..4)])
  stage = Step { ceremony: :toasts, move: Move { guest: :oum, place: none } }.taken_from(morning)
  expect cards_apart(morning, stage) == [0, 0, 1, 1][Int(morning.day)]
}

test "steps lead from any afternoon to any other, a card or more at a time" (
  day: Day,
  from: Int,
  to: Int,
) {
  var stage = careless_afternoon(day, from)
  goal = careless_afternoon(day, to)
  while step_toward(stage, goal) is some(step) {
    after = step.taken_from(stage)
    expect cards_apart(after, goal) < cards_apart(stage, goal)
    stage = after
  }

  expect day.ceremonies().all(ceremony => stage.lineup(ceremony) == goal.lineup(ceremony))
}
