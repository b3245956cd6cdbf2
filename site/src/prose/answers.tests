import ../rules/samples { happy_monday }

test "each kind of demand says what would meet it" {
  demand = Demand { court: :oum, ceremony: :gifts, wish: :attend }
  expect terms(demand) == "Oum must be present at the gifts."
  expect terms(Demand { ..demand, wish: :best_place }) == "Oum must have the smallest gift."
  expect terms(Demand { ..demand, wish: :outdo(:lull) })
    == "Oum must get a smaller gift than Lull, with both present."
  expect terms(Demand { ..demand, wish: :beside(:lull) })
    == "Oum must be next to Lull at the gifts."
  expect terms(Demand { ..demand, wish: :banish(:lull) })
    == "Oum must be at the gifts while Lull is with the peacocks."
}

test "a court complains of silence only if the dispatch was silent" {
  demand = Demand { court: :lull, ceremony: :fire, wish: :best_place }
  var plan = happy_monday()
  expect grounds(demand, plan)
    == "But by your own account, the fireside tea left room for improvement."
  plan.apply(:fire, :to_place(:lull, 3))
  expect grounds(demand, plan) == "But you are strangely silent about the fireside tea."
}
