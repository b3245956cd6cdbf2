import ./plan { Move }
import ./samples { happy_monday }

fn tallies(plan: Plan, judge: Court) -> List<Int> {
  Court.all.map(guest => tally(plan, judge, guest))
}

test "five courts count one afternoon in five ways" {
  plan = happy_monday()
  expect tallies(plan, :aubrenne) == [8, 4, 2, 6, 0]
  expect tallies(plan, :lull) == [5, 11, 6, 2, 6]
  expect tallies(plan, :hrimm) == [4, 6, 11, 8, 1]
  expect tallies(plan, :karsk) == [8, 2, 7, 11, 2]
  expect tallies(plan, :oum) == [2, 8, 7, 2, 11]
  expect puts_everyone_first(plan)
}

test "the gifts, the toasts and the portrait count by Thursday" {
  plan = Plan.draft(:thursday)
  expect tallies(plan, :aubrenne) == [5, 4, 13, 15, 11]
  expect tallies(plan, :lull) == [6, 5, 14, 7, 16]
  expect tallies(plan, :hrimm) == [7, 17, 1, 11, 14]
  expect tallies(plan, :karsk) == [9, 10, 5, 15, 9]
  expect tallies(plan, :oum) == [14, 13, 11, 4, 10]
  expect ranking(plan, :oum) == [:aubrenne, :lull, :hrimm, :oum, :karsk]
  expect standing(plan, :oum) == :below(:aubrenne)
}

test "a slight that he didn't see doesn't count" {
  var plan = happy_monday()
  plan.apply(:bows, Move { guest: :karsk, place: 0 })
  expect standing(plan, :aubrenne) == :below(:karsk)
  expect not slights_nobody(plan)

  plan.apply(:bows, Move { guest: :aubrenne, place: none })
  expect tallies(plan, :aubrenne) == [0, 0, 0, 0, 0]
  expect slights_nobody(plan) and not puts_everyone_first(plan)
}

test "a guest who is with the peacocks earns nothing from those who stayed" {
  var plan = happy_monday()
  plan.apply(:bows, Move { guest: :karsk, place: none })
  expect tallies(plan, :aubrenne) == [8, 4, 2, 0, 0]
}
