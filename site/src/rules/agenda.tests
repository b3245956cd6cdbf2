import random
import ./proposal { propose }

test "two courts can't both be promised the seat by the fire" {
  var agenda = Agenda(:tuesday), rng = random.new(1)
  lull = Demand { court: :lull, ceremony: :fire, wish: :best_place }
  hrimm = Demand { ..lull, court: :hrimm }
  expect agenda.admit(lull, propose(agenda.solution, [lull], edit rng))
  expect not agenda.admit(hrimm, propose(agenda.solution, [lull, hrimm], edit rng))
  expect agenda.demands == [lull]
}
