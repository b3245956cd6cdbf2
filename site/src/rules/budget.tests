test "Monday's cards differ from seed to seed, with no visit to the peacocks and an allowance of 4 or more" {
  set_time_limit(2m)
  mornings = List.filled_by(100, seed => draw_monday(seed))
  for morning in mornings {
    expect morning.day == :monday and morning.lineups.all(lineup => lineup.away is none)
    expect morning.lineups[3..] == Plan.draft(:monday).lineups[3..]
  }

  expect mornings.map(morning => Budget(morning, Agenda(:monday)).allowance()).min() == 4
  expect Set.of(mornings).size == 100
  for at in 0..3 {
    expect Set.of(mornings.map(morning => morning.lineups[at])).size > 50
  }
}
