// Finds the winning afternoon that differs from a stage in the fewest cards.
import ./bundles { Bundles, Candidate, Scores, bundle, columns, pick }
import ./cards { cards_apart, cards_apart_at }
import ./demands { Demand }
import ./plan { Lineup, Plan, all_lineups }
import ./protocol { Ceremony, Court }
import ./ranking { honor, puts_everyone_first }

// No more than this many cards may differ from the morning's.
pub data Limit { morning: Plan, cards: Int }

pub fn is_win(plan: Plan, demands: [Demand], limit: Limit?) -> Bool {
  if limit is some(most) and cards_apart(most.morning, plan) > most.cards { return false }
  puts_everyone_first(plan) and demands.all(demand => demand.is_met(plan))
}

// `known` is any win at all. It's the answer if there's none nearer.
pub fn nearest_win(stage: Plan, demands: [Demand], limit: Limit?, known: Plan) -> Plan {
  require known.day == stage.day and is_win(known, demands, limit)
  claim result.day == stage.day and is_win(result, demands, limit)

  bundles: Bundles = [
    bundle(candidates(stage, :gate, demands, limit)),
    bundle(candidates(stage, :bows, demands, limit)),
    bundle(candidates(stage, :fire, demands, limit)),
    bundle(candidates(stage, :gifts, demands, limit)),
    bundle(candidates(stage, :toasts, demands, limit)),
    bundle(candidates(stage, :portrait, demands, limit)),
  ]

  for cards in 0..cards_apart(stage, known) {
    lineups = pick(bundles, goal(cards, limit)) else continue
    found = Plan { ..stage, lineups }
    if not is_win(found, demands, limit) { panic("the scores disagree with the rules") }
    return found
  }

  known
}

// The first two columns of the scores count cards, from the stage and from the morning. Each of the
// other twenty has a judge's margin over one rival.
const from_stage = 0
const from_morning = 1
const first_margin = 2

// A card outweighs any margin, so that lineups are bundled by their cost before anything else.
const card_score = -30

// The lineups for one ceremony that meet its demands. One that isn't held yet is left as it is.
fn candidates(
  stage: Plan,
  ceremony: Ceremony,
  demands: [Demand],
  limit: Limit?,
) -> List<Candidate> {
  var found = List<Candidate>(), tried = stage
  lineups: List<Lineup> = if stage.day.holds(ceremony) {
    all_lineups()
  } else {
    [stage.lineup(ceremony)]
  }

  for lineup in lineups {
    tried.lineups[Int(ceremony)] = lineup
    if demands.all(demand => demand.ceremony != ceremony or demand.is_met(tried)) {
      found.push(Candidate { lineup, scores: scores(stage, tried, ceremony, limit) })
    }
  }

  found
}

fn scores(stage: Plan, tried: Plan, ceremony: Ceremony, limit: Limit?) -> Scores {
  var scored: Scores = [0; columns]
  scored[from_stage] = card_score * cards_apart_at(stage, tried, ceremony)
  if limit is some(most) {
    scored[from_morning] = card_score * cards_apart_at(most.morning, tried, ceremony)
  }

  for column in first_margin..columns {
    (judge, rival) = rivalry(column)
    scored[column] =
      Int(honor(tried, judge, judge, ceremony)) - honor(tried, judge, rival, ceremony)
  }

  scored
}

fn rivalry(column: Int) -> (Court, Court) {
  require first_margin <= column < columns

  (judge, other) = ((column - first_margin) / 4, (column - first_margin) % 4)
  (Court.all[judge], Court.all[if other < judge { other } else { other + 1 }])
}

// To be first alone, each judge has to be at least one ahead of each rival.
fn goal(cards: Int, limit: Limit?) -> Scores {
  var least: Scores = [1; columns]
  least[from_stage] = card_score * cards
  least[from_morning] = card_score * (limit?.cards else 0)
  least
}
