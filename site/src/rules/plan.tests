fn places(lineup: Lineup) -> List<Place?> { Court.all.map(guest => lineup.place_of(guest)) }

test "a guest who takes a place trades with its holder" {
  var lineup = Lineup()
  lineup.apply(Move { guest: :oum, place: 1 })
  expect places(lineup) == [0, 4, 2, 3, 1]
}

test "the peacocks see one guest at a time" {
  var lineup = Lineup()
  lineup.apply(Move { guest: :lull, place: none })
  expect places(lineup) == [0, none, 2, 3, 4]
  lineup.apply(Move { guest: :karsk, place: none })
  expect places(lineup) == [0, 1, 2, none, 4]
}

test "taking an empty place leaves its owner with the peacocks, until he is given one" {
  var lineup = Lineup()
  lineup.apply(Move { guest: :aubrenne, place: none })
  lineup.apply(Move { guest: :hrimm, place: 0 })
  expect places(lineup) == [none, 1, 0, 3, 4]
  lineup.apply(Move { guest: :aubrenne, place: 4 })
  expect places(lineup) == [4, 1, 0, 3, 2]
}

test "nobody attends a ceremony before its first day" (guest: Court) {
  expect not Plan.draft(:monday).attends(:gifts, guest)
  expect Plan.draft(:tuesday).attends(:gifts, guest)
}
