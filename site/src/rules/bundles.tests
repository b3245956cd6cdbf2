import random
import ./plan { Move }
import ./protocol { Court }

// Three candidates for each ceremony, told apart by who is with the peacocks, whose scores differ
// in three columns.
fn draw_candidates(seed: Int) -> List<List<Candidate>> {
  var rng = random.new(seed)
  List.filled_by(6, _ => List.filled_by(3, guest => {
    var lineup = Lineup(), scores: Scores = [0; columns]
    lineup.apply(Move { guest: Court.all[guest], place: none })
    for column in [0, 7, columns - 1] { scores[column] = rng.between(-3, 3) }
    Candidate { lineup, scores }
  }))
}

fn is_enough(picked: [Candidate], goal: Scores) -> Bool {
  List
    .filled_by(columns, column => picked.sum(one => Int(one.scores[column])) >= goal[column])
    .all(is_met => is_met)
}

test "a pick reaches the goal, and is missed only if none of the 729 ways to pick would" {
  groups = draw_candidates(each(0..10))
  var goal: Scores = [0; columns]
  for column in [0, 7, columns - 1] { goal[column] = [0, 3, 6][each(0..3)] }
  is_possible = List
    .filled_by(729, way => List.filled_by(6, at => groups[at][way / 3.pow(at) % 3]))
    .any(picked => is_enough(picked, goal))

  [a, b, c, d, e, f] = groups.map(group => bundle(group)) else panic("there are six ceremonies")
  found = pick([a, b, c, d, e, f], goal)
  expect (found is not none) == is_possible
  if found is some(lineups) {
    picked = List.filled_by(
      6,
      at => groups[at].first_where(one => one.lineup == lineups[at]) else panic("not a candidate"),
    )
    expect is_enough(picked, goal)
  }
}
