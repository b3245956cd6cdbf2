// What the Duchess will pay for on one day of a frugal summit.
import json { Json }
import random
import ./agenda { Agenda }
import ./cards { cards_apart }
import ./demands { Demand }
import ./nearest { nearest_win }
import ./plan { Lineup, Plan }
import ./protocol { Court }
import ./win { Limit, has_no_win_within, is_win }

// `cheapest_win` sets the allowance, and shows that it's enough.
pub type Budget {
  pub readonly morning: Plan,
  pub readonly cheapest_win: Plan,
  pub was_chamberlain_asked: Bool,
}

pub Budget is Json

// The day can be won within the allowance, and not with a card fewer.
pub spec fn is_exact(budget: Budget, demands: [Demand]) -> Bool {
  budget.cheapest_win.day == budget.morning.day
    and is_win(budget.cheapest_win, demands, none)
    and has_no_win_within(budget.allowance() - 1, budget.morning, demands, none)
}

pub fn Budget.new(morning: Plan, agenda: Agenda) -> Budget {
  require morning.day == agenda.day()
  claim result.morning == morning and not result.was_chamberlain_asked
  claim is_exact(result, agenda.demands)

  cheapest_win = nearest_win(morning, agenda.demands, none, agenda.solution)
  Budget { morning, cheapest_win, was_chamberlain_asked: false }
}

pub fn Budget.allowance(self) -> Int { @spent_on(@cheapest_win) }

pub fn Budget.spent_on(self, plan: Plan) -> Int { cards_apart(@morning, plan) }

pub fn Budget.covers(self, plan: Plan) -> Bool { @spent_on(plan) <= @allowance() }

pub fn Budget.limit(self) -> Limit {
  claim every plan: Plan {
    if is_win(plan, [], result) { @covers(plan) }
  }

  claim every plan: Plan {
    if @covers(plan) { is_win(plan, [], result) == is_win(plan, [], none) }
  }

  Limit { morning: @morning, cards: @allowance() }
}

const least_monday_allowance = 4

// Shuffles Monday's ceremonies until they're hard enough. The later ones keep the clerks' draft.
pub fn draw_monday(seed: Int) -> Plan {
  claim result.day == :monday
  claim every at in 0..6 { result.lineups[at].away is none }
  claim every at in 3..6 { result.lineups[at] == Plan.draft(:monday).lineups[at] }
  claim has_no_win_within(3, result, [], none)

  var rng = random.new(seed), morning = Plan.draft(:monday)
  loop {
    for ceremony in morning.day.ceremonies() {
      var order: [Court; 5] = [:aubrenne, :lull, :hrimm, :karsk, :oum]
      rng.shuffle(edit order)
      morning.lineups[Int(ceremony)] = Lineup.in_order(order)
    }

    if Budget(morning, Agenda(:monday)).allowance() >= least_monday_allowance { return morning }
  }
}
