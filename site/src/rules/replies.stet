// How the courts answer. Each knows only what its own ambassador wrote, and reads between the
// lines.
import random { Rng }
import ./agenda { Agenda }
import ./customs { custom_of }
import ./demands { Demand, Wish }
import ./dispatch { Dispatch }
import ./plan { Plan }
import ./protocol { Court, Day }
import ./search { propose }

table max_demands(day: Day) -> Int {
  :monday    => 0
  :tuesday   => 2
  :wednesday => 3
  :thursday  => 5
}

// The demands that the courts make for `tomorrow`, once they have read of the afternoon `held`.
pub fn agenda_after(held: Plan, tomorrow: Day, seed: Int) -> Agenda {
  claim result.day() == tomorrow

  // Every demand is fresh, in that staging the same afternoon again wouldn't meet it.
  claim every demand in result.demands { not demand.is_met(Plan { ..held, day: tomorrow }) }

  repeat = Plan { ..held, day: tomorrow }
  var rng = random.stream(seed, Int(tomorrow))
  var agenda = Agenda(tomorrow)
  for court in rng.sample(Court.all, Court.all.size) {
    if agenda.demands.size == max_demands(tomorrow) { break }

    // A day is more varied if the courts don't all fuss about the same ceremony.
    var choices = wanted(Dispatch(held, court), tomorrow, edit rng)
    choices.sort_by(choice => agenda.demands.count(made => made.ceremony == choice.ceremony))
    for demand in choices {
      if demand.is_met(repeat) { continue }
      proposed = propose(repeat, (copy agenda.demands) + [demand], edit rng)
      if agenda.admit(demand, proposed) { break }
    }
  }

  agenda
}

// All that a court might demand, with the most pressing first.
fn wanted(dispatch: Dispatch, tomorrow: Day, edit rng: Rng) -> List<Demand> {
  court = dispatch.author
  var suspicions = List<Demand>(), ambitions = List<Demand>()
  for event in dispatch.events {
    ceremony = event.ceremony
    if event.place is none {
      wish: Wish = if event.guest == court { :attend } else { :outdo(event.guest) }
      suspicions.push(Demand { court, ceremony, wish })
    } else if event.guest != court {
      wish: Wish = if rng.chance(0.5) { :beside(event.guest) } else { :banish(event.guest) }
      ambitions.push(Demand { court, ceremony, wish })
    }
  }

  for ceremony in tomorrow.ceremonies() {
    if custom_of(court, ceremony) is not none {
      ambitions.push(Demand { court, ceremony, wish: :best_place })
    }
  }

  rng.shuffle(edit suspicions)
  rng.shuffle(edit ambitions)
  suspicions + ambitions
}
