// One day's demands, along with a way to meet them.
import json { Json }
import ./demands { Demand }
import ./plan { Lineup, Plan }
import ./protocol { Day }
import ./ranking { puts_everyone_first }

pub type Agenda { pub readonly demands: List<Demand>, pub readonly solution: Plan }
  // Nobody is ever set a day that can't be won outright.
  claim puts_everyone_first(@solution)
  claim every demand in @demands { demand.is_met(@solution) }

pub Agenda is Json

// These put everyone first on any day, as long as nothing is demanded.
const precedent: [Lineup; 6] = [
  Lineup.in_order([:karsk, :hrimm, :aubrenne, :oum, :lull]),
  Lineup.in_order([:aubrenne, :karsk, :hrimm, :lull, :oum]),
  Lineup.in_order([:hrimm, :lull, :karsk, :aubrenne, :oum]),
  Lineup.in_order([:aubrenne, :hrimm, :lull, :karsk, :oum]),
  Lineup.in_order([:lull, :aubrenne, :oum, :karsk, :hrimm]),
  Lineup.in_order([:oum, :lull, :aubrenne, :karsk, :hrimm]),
]

pub fn Agenda.new(day: Day) -> Agenda {
  claim result.day() == day and result.demands.is_empty()

  Agenda { demands: [], solution: Plan { day, lineups: precedent } }
}

pub fn Agenda.day(self) -> Day { @solution.day }

// Takes on a demand just when `proposed` shows that the day can still be won.
pub fn Agenda.admit(edit self, demand: Demand, proposed: Plan) -> Bool {
  claim result
    == (proposed.day == old @solution.day
      and puts_everyone_first(proposed)
      and demand.is_met(proposed)
      and every made in old @demands { made.is_met(proposed) })

  claim @day() == old @day()
  claim if result { @demands == old @demands + [demand] } else { identical(self, old self) }

  is_solution = proposed.day == @day()
    and puts_everyone_first(proposed)
    and @is_met(proposed)
    and demand.is_met(proposed)
  if not is_solution { return false }
  @demands.push(demand)
  @solution = proposed
  true
}

pub fn Agenda.is_met(self, plan: Plan) -> Bool { @demands.all(demand => demand.is_met(plan)) }
