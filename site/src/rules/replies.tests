import ./samples { happy_monday }

test "a visit to the peacocks is the first thing that both courts ask about" (seed: Int) {
  var plan = happy_monday(), rng = random.new(seed)
  plan.apply(:fire, :to_garden(:lull))
  expect wanted(Dispatch(plan, :lull), :tuesday, edit rng)[0]
    == Demand { court: :lull, ceremony: :fire, wish: :attend }
  expect wanted(Dispatch(plan, :hrimm), :tuesday, edit rng)[0]
    == Demand { court: :hrimm, ceremony: :fire, wish: :outdo(:lull) }
}
