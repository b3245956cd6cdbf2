// The search for the win that differs from a stage in the fewest cards. It lists each ceremony's
// candidates with their scores, bundles them, and tries to pick a win with no card changed, then
// with one, and so on.
import ./bundles { Bundles, bundle, pick }
import ./candidates { candidates }
import ./cards { cards_apart }
import ./demands { Demand }
import ./plan { Plan }
import ./scores { a_win_reaches_the_goal, goal }
import ./win { Limit, has_no_win_within, is_win }

// `known` is any win at all. It's the answer if there's none nearer.
pub fn nearest_win(stage: Plan, demands: [Demand], limit: Limit?, known: Plan) -> Plan {
  require known.day == stage.day and is_win(known, demands, limit)
  claim result.day == stage.day and is_win(result, demands, limit)
  claim has_no_win_within(cards_apart(stage, result) - 1, stage, demands, limit)

  bundles: Bundles = [
    bundle(candidates(stage, :gate, demands, limit)),
    bundle(candidates(stage, :bows, demands, limit)),
    bundle(candidates(stage, :fire, demands, limit)),
    bundle(candidates(stage, :gifts, demands, limit)),
    bundle(candidates(stage, :toasts, demands, limit)),
    bundle(candidates(stage, :portrait, demands, limit)),
  ]

  for cards in 0..cards_apart(stage, known) {
    invariant has_no_win_within(cards - 1, stage, demands, limit)

    lineups = pick(bundles, goal(cards, limit)) else {
      // The bundles have room for any win's scores, so one this near would have been picked.
      prove every other: Plan {
        if other.day == stage.day and is_win(other, demands, limit) {
          cards_apart(stage, other) > cards
        }
      } by {
        if cards_apart(stage, other) <= cards {
          a_win_reaches_the_goal(stage, other, demands, limit, cards)
        }
      }

      continue
    }

    // That nothing is missed is proved. That what's found is a win is checked here.
    found = Plan { ..stage, lineups }
    if not is_win(found, demands, limit) or cards_apart(stage, found) > cards {
      panic("the scores disagree with the rules")
    }

    return found
  }

  known
}
