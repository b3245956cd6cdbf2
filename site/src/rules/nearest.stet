// Finds the winning afternoon that differs from a stage in the fewest cards.
import ./bundles {
  Bundles, Candidate, Score, Scores, bundle, columns, has_room_for, is_solution, pick, reaches,
}
import ./cards { cards_apart, cards_apart_at }
import ./demands { Demand }
import ./plan { Lineup, Plan, all_lineups }
import ./protocol { Ceremony, Court }
import ./ranking { honor, puts_everyone_first, tally }

// No more than this many cards may differ from the morning's. A day has at most 30.
pub data Limit { morning: Plan, cards: Int } where 0 <= cards <= 30

pub fn is_win(plan: Plan, demands: [Demand], limit: Limit?) -> Bool {
  claim if limit is none {
    result == (puts_everyone_first(plan) and every demand in demands { demand.is_met(plan) })
  }

  if limit is some(most) and cards_apart(most.morning, plan) > most.cards { return false }
  puts_everyone_first(plan) and demands.all(demand => demand.is_met(plan))
}

// Of all the ways to stage the day, none that's within so many cards of the stage is a win.
pub spec fn has_no_win_within(cards: Int, stage: Plan, demands: [Demand], limit: Limit?) -> Bool {
  every other: Plan {
    if other.day == stage.day and is_win(other, demands, limit) {
      cards_apart(stage, other) > cards
    }
  }
}

// `known` is any win at all. It's the answer if there's none nearer.
pub fn nearest_win(stage: Plan, demands: [Demand], limit: Limit?, known: Plan) -> Plan {
  require known.day == stage.day and is_win(known, demands, limit)
  claim result.day == stage.day and is_win(result, demands, limit)
  claim has_no_win_within(cards_apart(stage, result) - 1, stage, demands, limit)

  bundles: Bundles = [
    bundle(candidates(stage, :gate, demands, limit)),
    bundle(candidates(stage, :bows, demands, limit)),
    bundle(candidates(stage, :fire, demands, limit)),
    bundle(candidates(stage, :gifts, demands, limit)),
    bundle(candidates(stage, :toasts, demands, limit)),
    bundle(candidates(stage, :portrait, demands, limit)),
  ]

  for cards in 0..cards_apart(stage, known) {
    invariant has_no_win_within(cards - 1, stage, demands, limit)

    lineups = pick(bundles, goal(cards, limit)) else {
      // The bundles have room for any win's scores, so one this near would have been picked.
      prove every other: Plan {
        if other.day == stage.day and is_win(other, demands, limit) {
          cards_apart(stage, other) > cards
        }
      } by {
        if cards_apart(stage, other) <= cards {
          a_win_reaches_the_goal(stage, other, demands, limit, cards)
        }
      }

      continue
    }

    // That nothing is missed is proved. That what's found is a win is checked here.
    found = Plan { ..stage, lineups }
    if not is_win(found, demands, limit) or cards_apart(stage, found) > cards {
      panic("the scores disagree with the rules")
    }

    return found
  }

  known
}

// The first two columns of the scores count cards, from the stage and from the morning. Each of the
// other twenty has a judge's margin over one rival.
const from_stage = 0
const from_morning = 1
const first_margin = 2

// A card outweighs any margin, so that lineups are bundled by their cost before anything else.
const card_score = -30

// The lineups for one ceremony that meet its demands. One that isn't held yet is left as it is.
fn candidates(
  stage: Plan,
  ceremony: Ceremony,
  demands: [Demand],
  limit: Limit?,
) -> List<Candidate> {
  claim every other: Plan {
    if other.day == stage.day and demands.all(demand => demand.is_met(other)) {
      any candidate in result { candidate.scores == scores(stage, other, ceremony, limit) }
    }
  }

  lineups: List<Lineup> = if stage.day.holds(ceremony) {
    all_lineups()
  } else {
    [stage.lineup(ceremony)]
  }

  var found = List<Candidate>()
  for at, lineup in lineups {
    invariant every seen in lineups[..at] {
      is_listed(with_lineup(stage, ceremony, seen), found, stage, ceremony, demands, limit)
    }

    tried = with_lineup(stage, ceremony, lineup)
    if meets_demands_at(tried, ceremony, demands) {
      found.push(Candidate { lineup, scores: scores(stage, tried, ceremony, limit) })
    }
  }

  prove every other: Plan {
    if other.day == stage.day { is_listed(other, found, stage, ceremony, demands, limit) }
  } by {
    spec own = if stage.day.holds(ceremony) {
      other.lineup(ceremony)
    } else {
      stage.lineup(ceremony)
    }

    prove is_listed(with_lineup(stage, ceremony, own), found, stage, ceremony, demands, limit)
    only_its_own_cards_count(
      stage,
      other,
      with_lineup(stage, ceremony, own),
      ceremony,
      demands,
      limit,
    )
  }

  found
}

spec fn is_listed(
  plan: Plan,
  found: [Candidate],
  stage: Plan,
  ceremony: Ceremony,
  demands: [Demand],
  limit: Limit?,
) -> Bool {
  if meets_demands_at(plan, ceremony, demands) {
    any candidate in found { candidate.scores == scores(stage, plan, ceremony, limit) }
  }
}

fn with_lineup(stage: Plan, ceremony: Ceremony, lineup: Lineup) -> Plan {
  var changed = stage
  changed.lineups[Int(ceremony)] = lineup
  changed
}

fn meets_demands_at(plan: Plan, ceremony: Ceremony, demands: [Demand]) -> Bool {
  demands.all(demand => demand.ceremony != ceremony or demand.is_met(plan))
}

fn scores(stage: Plan, tried: Plan, ceremony: Ceremony, limit: Limit?) -> Scores {
  claim every column in 0..columns {
    result[column] == score(stage, tried, ceremony, limit, column)
  }

  var scored: Scores = [0; columns]
  for column in 0..columns {
    scored[column] = score(stage, tried, ceremony, limit, column)
  }

  scored
}

fn score(stage: Plan, tried: Plan, ceremony: Ceremony, limit: Limit?, column: Int) -> Score {
  require 0 <= column < columns

  if column == from_stage { return card_score * cards_apart_at(stage, tried, ceremony) }
  if column == from_morning {
    most = limit else return 0
    return card_score * cards_apart_at(most.morning, tried, ceremony)
  }

  (judge, rival) = rivalry(column)
  Int(honor(tried, judge, judge, ceremony)) - honor(tried, judge, rival, ceremony)
}

fn rivalry(column: Int) -> (Court, Court) {
  require first_margin <= column < columns

  (judge, other) = ((column - first_margin) / 4, (column - first_margin) % 4)
  (Court.all[judge], Court.all[if other < judge { other } else { other + 1 }])
}

// To be first alone, each judge has to be at least one ahead of each rival.
fn goal(cards: Int, limit: Limit?) -> Scores {
  var least: Scores = [1; columns]
  least[from_stage] = card_score * cards
  least[from_morning] = card_score * (limit?.cards else 0)
  least
}

spec fn scores_of(stage: Plan, plan: Plan, limit: Limit?) -> [Scores; 6] {
  [
    scores(stage, plan, :gate, limit),
    scores(stage, plan, :bows, limit),
    scores(stage, plan, :fire, limit),
    scores(stage, plan, :gifts, limit),
    scores(stage, plan, :toasts, limit),
    scores(stage, plan, :portrait, limit),
  ]
}

proof fn a_win_reaches_the_goal(
  stage: Plan,
  plan: Plan,
  demands: [Demand],
  limit: Limit?,
  cards: Int,
) {
  require is_win(plan, demands, limit) and cards_apart(stage, plan) <= cards <= 30
  claim reaches(scores_of(stage, plan, limit), goal(cards, limit))

  prove every column in 0..columns {
    Ceremony.all.sum(ceremony => Int(score(stage, plan, ceremony, limit, column)))
      >= goal(cards, limit)[column]
  } by {
    if column >= first_margin {
      (judge, rival) = rivalry(column)
      prove tally(plan, judge, judge) > tally(plan, judge, rival)
    }
  }
}

proof fn only_its_own_cards_count(
  stage: Plan,
  a: Plan,
  b: Plan,
  ceremony: Ceremony,
  demands: [Demand],
  limit: Limit?,
) {
  require every guest: Court { a.place_of(ceremony, guest) == b.place_of(ceremony, guest) }
  claim scores(stage, a, ceremony, limit) == scores(stage, b, ceremony, limit)
  claim meets_demands_at(a, ceremony, demands) == meets_demands_at(b, ceremony, demands)
}

// Afternoons with the same cards are judged the same.
pub proof fn only_cards_count(a: Plan, b: Plan, demands: [Demand], limit: Limit?) {
  require a.day == b.day and cards_apart(a, b) == 0
  claim is_win(a, demands, limit) == is_win(b, demands, limit)

  prove every ceremony: Ceremony {
    every guest: Court { a.place_of(ceremony, guest) == b.place_of(ceremony, guest) }
  }

  prove every judge: Court {
    every guest: Court { tally(a, judge, guest) == tally(b, judge, guest) }
  } by {
    prove every ceremony: Ceremony {
      honor(a, judge, guest, ceremony) == honor(b, judge, guest, ceremony)
    }
  }

  prove every demand in demands { demand.is_met(a) == demand.is_met(b) }
  prove puts_everyone_first(a) == puts_everyone_first(b)

  if limit is some(most) {
    prove every ceremony: Ceremony {
      cards_apart_at(most.morning, a, ceremony) == cards_apart_at(most.morning, b, ceremony)
    }

    prove cards_apart(most.morning, a) == cards_apart(most.morning, b)
  }
}
