// Proposes an afternoon that pleases everyone, by trial and error, when a court wants to make a
// demand. Nothing here is trusted, since Agenda checks whatever it proposes.
import random { Rng }
import ./demands { Demand }
import ./plan { Move, Plan }
import ./protocol { Ceremony, Court }
import ./ranking { lead }

// This also bounds a day's difficulty, as a demand that takes longer to satisfy is never made.
const max_steps = 1200

// Makes random moves from `start`, and keeps those that do no harm. Now and then it keeps a
// slightly harmful one too, to get out of a dead end.
pub fn propose(start: Plan, demands: [Demand], edit rng: Rng) -> Plan {
  var plan = start, trouble = trouble_with(start, demands)
  for _ in 0..max_steps {
    if trouble == 0 { break }
    var tried = plan
    tried.apply(Ceremony.all[rng.below(plan.day.ceremony_count)], random_move(edit rng))
    new_trouble = trouble_with(tried, demands)
    slack = if rng.chance(0.1) { 2 } else { 0 }
    if new_trouble <= trouble + slack {
      plan = tried
      trouble = new_trouble
    }
  }

  plan
}

fn random_move(edit rng: Rng) -> Move {
  guest = Court.all[rng.below(Court.all.size)]
  Move { guest, place: if rng.chance(0.1) { none } else { rng.below(5) } }
}

// An unmet demand outweighs the honor that's lost by any one move that meets it.
fn trouble_with(plan: Plan, demands: [Demand]) -> Int {
  honor_lacking = Court.all.sum(judge => max(0, 1 - lead(plan, judge)))
  honor_lacking + 100 * demands.count(demand => not demand.is_met(plan))
}
