import ./plan { Move }
import ./samples { happy_monday }

fn lull_gets(wish: Wish, plan: Plan) -> Bool {
  Demand { court: :lull, ceremony: :fire, wish }.is_met(plan)
}

test "second from the fire meets some wishes and not others" {
  plan = happy_monday()
  expect lull_gets(:attend, plan) and not lull_gets(:best_place, plan)
  expect lull_gets(:outdo(:karsk), plan) and not lull_gets(:outdo(:hrimm), plan)
  expect lull_gets(:beside(:hrimm), plan) and lull_gets(:beside(:karsk), plan)
  expect not lull_gets(:beside(:aubrenne), plan) and not lull_gets(:banish(:hrimm), plan)
}

test "a rival with the peacocks is banished, but neither outdone nor a neighbor" {
  var plan = happy_monday()
  plan.apply(:fire, Move { guest: :lull, place: 0 })
  plan.apply(:fire, Move { guest: :hrimm, place: none })
  expect lull_gets(:banish(:hrimm), plan) and lull_gets(:best_place, plan)
  expect not lull_gets(:outdo(:hrimm), plan) and not lull_gets(:beside(:hrimm), plan)
}
