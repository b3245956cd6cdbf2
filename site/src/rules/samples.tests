// Afternoons that several tests use.
import random { Rng }
import ./agenda { Agenda }
import ./demands { Demand }
import ./plan { Lineup, Move, Plan }
import ./proposal { propose }
import ./protocol { Ceremony, Court, Day }
import ./ranking { slights_nobody }
import ./summit { Summit }

pub fn monday_of(gate: Lineup, bows: Lineup, fire: Lineup) -> Plan {
  later = Plan.draft(:monday).lineups
  Plan { day: :monday, lineups: [gate, bows, fire, later[3], later[4], later[5]] }
}

// Everyone counts himself first, and everyone sees everything. The counts were worked out by hand.
pub fn happy_monday() -> Plan {
  monday_of(
    Lineup.in_order([:karsk, :hrimm, :aubrenne, :oum, :lull]),
    Lineup.in_order([:aubrenne, :karsk, :lull, :hrimm, :oum]),
    Lineup.in_order([:hrimm, :lull, :karsk, :aubrenne, :oum]),
  )
}

// Hrimm earns 2 at the gate and 4 at the fire. He's level with Lull, with nothing to boast of.
pub fn middling_monday() -> Plan {
  monday_of(
    Lineup.in_order([:karsk, :aubrenne, :hrimm, :oum, :lull]),
    Lineup.in_order([:lull, :aubrenne, :hrimm, :karsk, :oum]),
    Lineup.in_order([:karsk, :lull, :hrimm, :oum, :aubrenne], away: :karsk),
  )
}

// A Thursday morning whose five demands take 9 rewritten cards to win.
pub fn costly_thursday() -> (Plan, Agenda) {
  lineups = [
    Lineup.in_order([:karsk, :hrimm, :aubrenne, :lull, :oum]),
    Lineup.in_order([:aubrenne, :hrimm, :lull, :oum, :karsk], away: :karsk),
    Lineup.in_order([:hrimm, :lull, :karsk, :aubrenne, :oum]),
    Lineup.in_order([:lull, :oum, :karsk, :hrimm, :aubrenne], away: :aubrenne),
    Lineup.in_order([:lull, :karsk, :oum, :aubrenne, :hrimm], away: :hrimm),
    Lineup.in_order([:aubrenne, :hrimm, :oum, :karsk, :lull]),
  ]

  demands: List<Demand> = [
    Demand { court: :hrimm, ceremony: :toasts, wish: :attend },
    Demand { court: :aubrenne, ceremony: :gifts, wish: :attend },
    Demand { court: :lull, ceremony: :fire, wish: :best_place },
    Demand { court: :oum, ceremony: :bows, wish: :outdo(:karsk) },
    Demand { court: :karsk, ceremony: :gate, wish: :banish(:oum) },
  ]

  (Plan { day: :thursday, lineups }, agenda_of(:thursday, demands))
}

// The stage that cost the chamberlain the most work, in a hunt through many thousands. Its distance
// from a win was worked out by another program.
pub fn hardest_thursday() -> (Plan, Agenda) {
  lineups = [
    Lineup.in_order([:aubrenne, :lull, :karsk, :oum, :hrimm], away: :hrimm),
    Lineup.in_order([:hrimm, :oum, :aubrenne, :karsk, :lull]),
    Lineup.in_order([:oum, :karsk, :lull, :hrimm, :aubrenne], away: :lull),
    Lineup.in_order([:karsk, :oum, :hrimm, :aubrenne, :lull], away: :lull),
    Lineup.in_order([:karsk, :hrimm, :oum, :aubrenne, :lull]),
    Lineup.in_order([:karsk, :hrimm, :aubrenne, :oum, :lull], away: :aubrenne),
  ]

  demands: List<Demand> = [
    Demand { court: :aubrenne, ceremony: :portrait, wish: :attend },
    Demand { court: :lull, ceremony: :gate, wish: :attend },
    Demand { court: :hrimm, ceremony: :fire, wish: :beside(:aubrenne) },
    Demand { court: :karsk, ceremony: :toasts, wish: :attend },
    Demand { court: :oum, ceremony: :gifts, wish: :banish(:hrimm) },
  ]

  (Plan { day: :thursday, lineups }, agenda_of(:thursday, demands))
}

// An agenda with just these demands.
fn agenda_of(day: Day, demands: [Demand]) -> Agenda {
  var agenda = Agenda(day), rng = random.new(1)
  for demand in demands {
    while not agenda.admit(demand, propose(agenda.solution, demands, edit rng)) {}
  }

  agenda
}

// Any afternoon at all, which nearly always slights someone.
pub fn careless_afternoon(day: Day, seed: Int) -> Plan {
  var plan = Plan.draft(day), rng = random.new(seed)
  for _ in 0..60 { meddle(edit plan, edit rng) }
  plan
}

// An afternoon that slights nobody, though it often has ties and guests among the peacocks.
pub fn agreeable_afternoon(day: Day, seed: Int) -> Plan { wander_within(Agenda(day), seed) }

// Stages this afternoon, and goes on to the next morning if the summit allows it.
pub fn play_day(edit summit: Summit, plan: Plan, seed: Int) {
  summit.prepare()
  summit.arrange(plan.lineups)
  summit.hold_ceremonies()
  summit.send_dispatches(seed)
}

// A summit after this many days, each of them won in some other way than the chamberlain's.
pub fn summit_after(days: Int, seed: Int) -> Summit {
  var summit = Summit()
  for _ in 0..days {
    play_day(edit summit, wander_within(summit.agenda, seed), seed)
  }

  summit
}

// A frugal Monday afternoon whose cards happen to be the ordinary Monday's.
pub fn frugal_monday() -> Summit {
  var summit = Summit()
  summit.begin_frugally(Plan.draft(:monday).lineups)
  summit
}

// Wins this many more days of a frugal summit, with no advice.
pub fn won_alone(start: Summit, days: Int, seed: Int) -> Summit {
  var summit = start
  for _ in 0..days {
    win = copy summit.budget()?.cheapest_win else panic("it isn't frugal")
    play_day(edit summit, win, seed)
  }

  summit
}

fn wander_within(agenda: Agenda, seed: Int) -> Plan {
  var plan = agenda.solution, rng = random.new(seed)
  for _ in 0..100 {
    var tried = plan
    meddle(edit tried, edit rng)
    if slights_nobody(tried) and agenda.is_met(tried) { plan = tried }
  }

  plan
}

pub fn meddle(edit plan: Plan, edit rng: Rng) {
  ceremony = Ceremony.all[rng.below(6)]
  guest = Court.all[rng.below(5)]
  plan.apply(ceremony, Move { guest, place: if rng.chance(0.15) { none } else { rng.below(5) } })
}

// The ways in which an afternoon can turn out.
pub type Staging = as_advised | agreeable | as_yesterday | careless

// A summit whose next afternoon has been arranged, and not yet held.
pub fn summit_staged(days: Int, staging: Staging) -> Summit {
  var summit = summit_after(days, Int(staging))
  plan = match staging {
    :as_advised => summit.agenda.solution
    :agreeable => wander_within(summit.agenda, days)
    :as_yesterday => summit.plan
    :careless => careless_afternoon(summit.plan.day, days)
  }

  summit.prepare()
  summit.arrange(plan.lineups)
  summit
}
