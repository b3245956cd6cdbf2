// What the old chamberlain makes of the stage as it stands.
import ./cards { Step, cards_apart, step_toward }
import ./demands { Demand }
import ./nearest { nearest_win }
import ./plan { Plan }
import ./win { Limit, has_no_win_within, is_win, only_cards_count }

// `goal` is the win that he has in mind. There's no step if the stage is already there.
pub data Counsel { goal: Plan, cards_away: Int, step: Step? }

// He heads for a nearest win and says how far it is, and his move brings it nearer.
pub spec fn is_sound(advice: Counsel, stage: Plan, demands: [Demand], limit: Limit?) -> Bool {
  advice.goal.day == stage.day
    and is_win(advice.goal, demands, limit)
    and advice.cards_away == cards_apart(stage, advice.goal)
    and has_no_win_within(advice.cards_away - 1, stage, demands, limit)
    and (advice.step is none) == is_win(stage, demands, limit)
    and if advice.step is some(step) {
      stage.day.holds(step.ceremony)
        and cards_apart(step.taken_from(stage), advice.goal) < advice.cards_away
    }
}

pub fn counsel(stage: Plan, demands: [Demand], limit: Limit?, known: Plan) -> Counsel {
  require known.day == stage.day and is_win(known, demands, limit)
  claim is_sound(result, stage, demands, limit)

  goal = nearest_win(stage, demands, limit, known)
  prove if cards_apart(stage, goal) == 0 { is_win(stage, demands, limit) } by {
    only_cards_count(stage, goal, demands, limit)
  }

  prove cards_apart(stage, stage) == 0
  Counsel { goal, cards_away: cards_apart(stage, goal), step: step_toward(stage, goal) }
}

// Each move that's taken lowers the count that he gives next, which is never below 0. So his moves
// can't go round in circles, and he stops only at a win.
pub proof fn his_moves_run_out(
  first: Counsel,
  next: Counsel,
  stage: Plan,
  step: Step,
  demands: [Demand],
  limit: Limit?,
) {
  require is_sound(first, stage, demands, limit) and first.step == step
  require is_sound(next, step.taken_from(stage), demands, limit)
  claim 0 <= next.cards_away < first.cards_away
}
