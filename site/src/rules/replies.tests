import ./plan { Move }
import ./samples { happy_monday }

test "a visit to the peacocks is the first thing that both courts ask about" (seed: Int) {
  var plan = happy_monday(), rng = random.new(seed)
  plan.apply(:fire, Move { guest: :lull, place: none })
  expect wanted(Dispatch(plan, :lull), :tuesday, edit rng)[0]
    == Demand { court: :lull, ceremony: :fire, wish: :attend }
  expect wanted(Dispatch(plan, :hrimm), :tuesday, edit rng)[0]
    == Demand { court: :hrimm, ceremony: :fire, wish: :outdo(:lull) }
}

test "the same afternoon gets different replies in different games, on every night" {
  night = each(0..3)
  held = Agenda(Day.all[night]).solution
  replies = List.filled_by(10, seed => agenda_after(held, Day.all[night + 1], seed).demands)
  expect Set.of(replies).size >= 8
  expect Court.all.all(court => replies.any(demands => demands.any(made => made.court == court)))
}

test "a court may want the guest who fared worst beside its man, or out of the way" {
  var wishes = Set<Wish>()
  for seed in 0..20 {
    var rng = random.new(seed)
    for demand in wanted(Dispatch(happy_monday(), :lull), :tuesday, edit rng) {
      wishes.add(demand.wish)
    }
  }

  expect wishes
    == Set.of([Wish.best_place, :beside(:karsk), :banish(:karsk), :beside(:oum), :banish(:oum)])
}
