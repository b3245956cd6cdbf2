import ./samples { happy_monday }

test "a contented ambassador boasts of his place, and leaves out who did better" {
  expect Dispatch(happy_monday(), :lull).events == [
    Event { ceremony: :gate, guest: :lull, place: 4 },
    Event { ceremony: :gate, guest: :karsk, place: 0 },
    Event { ceremony: :fire, guest: :lull, place: 1 },
    Event { ceremony: :fire, guest: :oum, place: 4 },
  ]
  expect left_unsaid(happy_monday(), :lull) == [Event { ceremony: :fire, guest: :hrimm, place: 0 }]
}

test "he is silent about a ceremony that went badly" {
  var plan = happy_monday()
  plan.apply(:fire, :to_place(:lull, 3))
  expect Dispatch(plan, :lull).standing == :first
  expect Dispatch(plan, :lull).about(:fire).is_empty()
}

test "of a ceremony that he missed, he reports only that he missed it" {
  var plan = happy_monday()
  plan.apply(:fire, :to_garden(:lull))
  absence = Event { ceremony: :fire, guest: :lull, place: none }
  expect Dispatch(plan, :lull).about(:fire) == [absence]
  expect left_unsaid(plan, :lull).is_empty()
  expect Dispatch(plan, :hrimm).events.has(absence)
}

test "a slighted ambassador reports just where his rival did better" {
  dispatch = Dispatch(Plan.draft(:tuesday), :hrimm)
  expect dispatch.standing == :below(:lull)
  expect dispatch.about(:fire) == [
    Event { ceremony: :fire, guest: :lull, place: 1 },
    Event { ceremony: :fire, guest: :hrimm, place: 4 },
  ]
  expect dispatch.about(:bows).is_empty()
}
