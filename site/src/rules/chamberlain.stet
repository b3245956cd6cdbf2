// What the old chamberlain makes of the stage as it stands.
import ./cards { Step, cards_apart, step_toward }
import ./demands { Demand }
import ./nearest { Limit, is_win, nearest_win }
import ./plan { Plan }

// There's no step if the stage is already a win.
pub data Counsel { cards_away: Int, step: Step? }

pub fn counsel(stage: Plan, demands: [Demand], limit: Limit?, known: Plan) -> Counsel {
  require known.day == stage.day and is_win(known, demands, limit)

  goal = nearest_win(stage, demands, limit, known)
  Counsel { cards_away: cards_apart(stage, goal), step: step_toward(stage, goal) }
}
