// Picks a lineup for each of the six ceremonies, so that their scores add up to a goal in every
// column. There are 720^6 ways to pick, so lineups that score alike are bundled, and whole bundles
// are ruled out at once when even their best scores fall short.
import ./candidates { Candidate }
import ./plan { Lineup }
import ./scores { Column, Scores, columns, reaches }

// `ceiling` is the best score in each column. A bundle has no halves once its candidates all score
// the same, and `sample` then stands for them. `gain` is how far halving it lowers the ceiling.
pub type Bundle { sample: Lineup, ceiling: Scores, halves: Halves?, gain: Size }
type Halves { upper: Half, lower: Half }

// `fallen` has the columns in which the half's ceiling is below the whole's, with the steepest fall
// first. No other column can rule the half out.
type Half { bundle: Frozen<Bundle>, fallen: List<Column> }

pub type Bundles = [Frozen<Bundle>; 6]

// The scores are under the bundle's ceiling, and under those of some chain of its halves.
pub spec fn has_room_for(bundle: Bundle, scores: Scores) -> Bool {
  (every column in 0..columns { scores[column] <= bundle.ceiling[column] })
    and if bundle.halves is some(halves) {
      has_room_for(halves.upper.bundle.value, scores)
        or has_room_for(halves.lower.bundle.value, scores)
    }
}

// One set of scores from each bundle, which together reach the goal.
pub spec fn is_solution(picked: [Scores; 6], bundles: Bundles, goal: Scores) -> Bool {
  (every at in 0..6 { has_room_for(bundles[at].value, picked[at]) }) and reaches(picked, goal)
}

// Halves the candidates by the column in which they differ most, and then halves the halves.
pub fn bundle(candidates: [Candidate]) -> Frozen<Bundle> {
  require not candidates.is_empty()
  claim every candidate in candidates { has_room_for(result.value, candidate.scores) }

  sample = candidates[0].lineup
  (floor, ceiling) = extremes(candidates)
  var widest = 0
  for column in 0..columns {
    if ceiling[column] - floor[column] > ceiling[widest] - floor[widest] { widest = column }
  }

  if ceiling[widest] == floor[widest] {
    return Frozen.of(Bundle { sample, ceiling, halves: none, gain: 0 })
  }

  middle = (ceiling[widest] + floor[widest]).floor_div(2)
  upper = bundle(candidates.filter(candidate => candidate.scores[widest] > middle))
  lower = bundle(candidates.filter(candidate => candidate.scores[widest] <= middle))
  halves = Halves { upper: half(upper, ceiling), lower: half(lower, ceiling) }
  gain = 2 * total(ceiling) - total(upper.ceiling) - total(lower.ceiling)
  Frozen.of(Bundle { sample, ceiling, halves, gain })
}

fn half(part: Frozen<Bundle>, whole: Scores) -> Half {
  fallen = all_columns().filter(column => part.ceiling[column] < whole[column])
  Half { bundle: part, fallen: fallen.sorted_by(column => part.ceiling[column] - whole[column]) }
}

fn all_columns() -> List<Column> { List.filled_by(columns, column => column) }

fn extremes(candidates: [Candidate]) -> (Scores, Scores) {
  require not candidates.is_empty()
  claim every candidate in candidates {
    every column in 0..columns { candidate.scores[column] <= result.1[column] }
  }

  var floor = candidates[0].scores, ceiling = candidates[0].scores
  for candidate in candidates {
    for column in 0..columns {
      floor[column] = min(floor[column], candidate.scores[column])
      ceiling[column] = max(ceiling[column], candidate.scores[column])
    }
  }

  (floor, ceiling)
}

fn total(scores: Scores) -> Int { scores.sum(score => Int(score)) }

// Returns none if no pick of one candidate from each bundle reaches the goal.
pub fn pick(bundles: Bundles, goal: Scores) -> [Lineup; 6]? {
  claim if result is none {
    every picked: [Scores; 6] { not is_solution(picked, bundles, goal) }
  }

  if may_reach(bundles, goal, all_columns()) { narrow(bundles, goal) } else { none }
}

// Tries each half of the bundle that has the most to gain from halving, until none has halves.
fn narrow(bundles: Bundles, goal: Scores) -> [Lineup; 6]? {
  claim if result is none {
    every picked: [Scores; 6] { not is_solution(picked, bundles, goal) }
  }

  var at = 0
  for other in 1..6 {
    if bundles[other].gain > bundles[at].gain { at = other }
  }

  halves = bundles[at].halves else {
    [a, b, c, d, e, f] = bundles
    return [a.sample, b.sample, c.sample, d.sample, e.sample, f.sample]
  }

  var narrowed = bundles
  narrowed[at] = halves.upper.bundle
  if may_reach(narrowed, goal, halves.upper.fallen) and narrow(narrowed, goal) is some(lineups) {
    return lineups
  }

  narrowed[at] = halves.lower.bundle
  if may_reach(narrowed, goal, halves.lower.fallen) { narrow(narrowed, goal) } else { none }
}

fn may_reach(bundles: Bundles, goal: Scores, doubtful: [Column]) -> Bool {
  claim if not result {
    every picked: [Scores; 6] { not is_solution(picked, bundles, goal) }
  }

  [a, b, c, d, e, f] = bundles
  for column in doubtful {
    best = Int(a.ceiling[column])
      + b.ceiling[column]
      + c.ceiling[column]
      + d.ceiling[column]
      + e.ceiling[column]
      + f.ceiling[column]
    if best < goal[column] { return false }
  }

  true
}
