// How the courts answer. Each knows only what its own ambassador wrote, and reads between the
// lines.
import random { Rng }
import ./agenda { Agenda }
import ./customs { custom_of }
import ./demands { Demand, Wish }
import ./dispatch { Dispatch }
import ./plan { Plan }
import ./proposal { propose }
import ./protocol { Ceremony, Court, Day }

table max_demands(day: Day) -> Int {
  :monday    => 0
  :tuesday   => 2
  :wednesday => 3
  :thursday  => 5
}

// The demand is the author's own court's, and takes up something that he wrote. Only the best place
// can be asked for unprompted, and then at a ceremony that the court counts.
pub spec fn is_prompted_by(demand: Demand, dispatch: Dispatch) -> Bool {
  demand.court == dispatch.author and match demand.wish {
    :attend => mentions(dispatch, demand.ceremony, demand.court, was_with_peacocks: true)
    :outdo(rival) =>
      rival != demand.court and mentions(dispatch, demand.ceremony, rival, was_with_peacocks: true)
    :beside(rival) | :banish(rival) =>
      rival != demand.court and mentions(dispatch, demand.ceremony, rival, was_with_peacocks: false)
    :best_place => custom_of(demand.court, demand.ceremony) is not none
  }
}

spec fn mentions(
  dispatch: Dispatch,
  ceremony: Ceremony,
  guest: Court,
  was_with_peacocks: Bool,
) -> Bool {
  any event in dispatch.events {
    event.ceremony == ceremony
      and event.guest == guest
      and (event.place is none) == was_with_peacocks
  }
}

pub spec fn is_one_per_court(demands: [Demand]) -> Bool {
  every later in 0..demands.size {
    every earlier in 0..later { demands[earlier].court != demands[later].court }
  }
}

// The demands that the courts make for `tomorrow`, once they have read of the afternoon `held`.
pub fn agenda_after(held: Plan, tomorrow: Day, seed: Int) -> Agenda {
  claim result.day() == tomorrow

  // Every demand is fresh, in that staging the same afternoon again wouldn't meet it.
  claim every demand in result.demands { not demand.is_met(Plan { ..held, day: tomorrow }) }
  claim every demand in result.demands { is_prompted_by(demand, Dispatch(held, demand.court)) }

  // A reply has room for one demand, so a second would hold up the treaty unannounced.
  claim is_one_per_court(result.demands)

  // These are README.md's limits, written out so that a slip in the table can't move them.
  claim result.demands.size <= [0, 2, 3, 5][Int(tomorrow)]

  repeat = Plan { ..held, day: tomorrow }
  var rng = random.stream(seed, Int(tomorrow))
  var agenda = Agenda(tomorrow)
  courts = rng.sample(Court.all, Court.all.size)
  for turn, court in courts {
    invariant is_one_per_court(agenda.demands)
    invariant every made in agenda.demands { courts[..turn].has(made.court) }

    if agenda.demands.size == max_demands(tomorrow) { break }

    // A day is more varied if the courts don't all fuss about the same ceremony.
    var choices = wanted(Dispatch(held, court), tomorrow, edit rng)
    choices.sort_by(choice => agenda.demands.count(made => made.ceremony == choice.ceremony))
    spec earlier = agenda.demands
    for demand in choices {
      invariant agenda.demands == earlier

      if demand.is_met(repeat) { continue }
      proposed = propose(repeat, (copy agenda.demands) + [demand], edit rng)
      if agenda.admit(demand, proposed) { break }
    }
  }

  agenda
}

// All that a court might demand, with the most pressing first.
fn wanted(dispatch: Dispatch, tomorrow: Day, edit rng: Rng) -> List<Demand> {
  claim every demand in result { is_prompted_by(demand, dispatch) }

  court = dispatch.author
  var suspicions = List<Demand>(), ambitions = List<Demand>()
  for event in dispatch.events {
    ceremony = event.ceremony
    if event.place is none {
      wish: Wish = if event.guest == court { :attend } else { :outdo(event.guest) }
      suspicions.push(Demand { court, ceremony, wish })
    } else if event.guest != court {
      wish: Wish = if rng.chance(0.5) { :beside(event.guest) } else { :banish(event.guest) }
      ambitions.push(Demand { court, ceremony, wish })
    }
  }

  for ceremony in tomorrow.ceremonies() {
    if custom_of(court, ceremony) is not none {
      ambitions.push(Demand { court, ceremony, wish: :best_place })
    }
  }

  rng.shuffle(edit suspicions)
  rng.shuffle(edit ambitions)
  suspicions + ambitions
}
