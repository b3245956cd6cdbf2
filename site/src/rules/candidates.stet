// The ways to stage one ceremony, among which the search chooses.
import ./demands { Demand }
import ./plan { Lineup, Plan, all_lineups }
import ./protocol { Ceremony, Court }
import ./scores { Scores, scores }
import ./win { Limit }

pub data Candidate { lineup: Lineup, scores: Scores }

// The lineups for one ceremony that meet its demands. One that isn't held yet is left as it is.
pub fn candidates(
  stage: Plan,
  ceremony: Ceremony,
  demands: [Demand],
  limit: Limit?,
) -> List<Candidate> {
  claim every other: Plan {
    if other.day == stage.day and demands.all(demand => demand.is_met(other)) {
      any candidate in result { candidate.scores == scores(stage, other, ceremony, limit) }
    }
  }

  lineups: List<Lineup> = if stage.day.holds(ceremony) {
    all_lineups()
  } else {
    [stage.lineup(ceremony)]
  }

  var found = List<Candidate>()
  for at, lineup in lineups {
    invariant every seen in lineups[..at] {
      is_listed(with_lineup(stage, ceremony, seen), found, stage, ceremony, demands, limit)
    }

    tried = with_lineup(stage, ceremony, lineup)
    if meets_demands_at(tried, ceremony, demands) {
      found.push(Candidate { lineup, scores: scores(stage, tried, ceremony, limit) })
    }
  }

  prove every other: Plan {
    if other.day == stage.day { is_listed(other, found, stage, ceremony, demands, limit) }
  } by {
    spec own = if stage.day.holds(ceremony) {
      other.lineup(ceremony)
    } else {
      stage.lineup(ceremony)
    }

    prove is_listed(with_lineup(stage, ceremony, own), found, stage, ceremony, demands, limit)
    only_its_own_cards_count(
      stage,
      other,
      with_lineup(stage, ceremony, own),
      ceremony,
      demands,
      limit,
    )
  }

  found
}

// If the afternoon meets this ceremony's demands, a candidate has been found that scores as it
// does.
spec fn is_listed(
  plan: Plan,
  found: [Candidate],
  stage: Plan,
  ceremony: Ceremony,
  demands: [Demand],
  limit: Limit?,
) -> Bool {
  if meets_demands_at(plan, ceremony, demands) {
    any candidate in found { candidate.scores == scores(stage, plan, ceremony, limit) }
  }
}

fn with_lineup(stage: Plan, ceremony: Ceremony, lineup: Lineup) -> Plan {
  var changed = stage
  changed.lineups[Int(ceremony)] = lineup
  changed
}

fn meets_demands_at(plan: Plan, ceremony: Ceremony, demands: [Demand]) -> Bool {
  demands.all(demand => demand.ceremony != ceremony or demand.is_met(plan))
}

// A ceremony is scored and judged by its own cards, whatever happens at the others.
proof fn only_its_own_cards_count(
  stage: Plan,
  a: Plan,
  b: Plan,
  ceremony: Ceremony,
  demands: [Demand],
  limit: Limit?,
) {
  require every guest: Court { a.place_of(ceremony, guest) == b.place_of(ceremony, guest) }
  claim scores(stage, a, ceremony, limit) == scores(stage, b, ceremony, limit)
  claim meets_demands_at(a, ceremony, demands) == meets_demands_at(b, ceremony, demands)
}
