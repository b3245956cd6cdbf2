import ../rules/demands { Wish }
import ../rules/plan { Move }
import ../rules/replies { agenda_after }
import ../rules/samples { agreeable_afternoon, happy_monday, middling_monday }
import ./letters { news }
import ./names { place_name }
import ./reader { courts_named, is_fair_reading, places_meant, read_facts }

test "each kind of demand says what would meet it" {
  demand = Demand { court: :oum, ceremony: :gifts, wish: :attend }
  expect terms(demand) == "Oum must be present at the gifts."
  expect terms(Demand { ..demand, wish: :best_place }) == "Oum must have the smallest gift."
  expect terms(Demand { ..demand, wish: :outdo(:lull) })
    == "Oum must get a smaller gift than Lull, with both present."
  expect terms(Demand { ..demand, wish: :beside(:lull) })
    == "Oum must be next to Lull at the gifts."
  expect terms(Demand { ..demand, wish: :banish(:lull) })
    == "Oum must be at the gifts while Lull is with the peacocks."
}

test "a court complains of silence only if the dispatch was silent" {
  demand = Demand { court: :lull, ceremony: :fire, wish: :best_place }
  var plan = happy_monday()
  expect grounds(demand, plan)
    == "But by your own account, the fireside tea left room for improvement."
  plan.apply(:fire, Move { guest: :lull, place: 3 })
  expect grounds(demand, plan) == "But you are strangely silent about the fireside tea."
}

test "a court doesn't call him silent about the one place that he gave for want of a boast" {
  demand = Demand { court: :hrimm, ceremony: :fire, wish: :best_place }
  expect grounds(demand, middling_monday())
    == "But by your own account, the fireside tea left room for improvement."
  expect grounds(Demand { ..demand, ceremony: :gate }, middling_monday())
    == "But you are strangely silent about the arrivals."
}

test "a reply says only what's true of the letter that it answers" {
  (night, seed) = (each(0..3), each(0..40))
  held = agreeable_afternoon(Day.all[night], seed)
  demands = agenda_after(held, Day.all[night + 1], seed).demands
  expect not demands.is_empty()
  for demand in demands {
    letter = news(Dispatch(held, demand.court), held.day).join(" ")
    told = read_facts(letter, demand.court, "I")
    expect is_fair_reading(grounds(demand, held), told, held, demand.court, demand.ceremony)
  }
}

test "a reply's grounds name the same rival as its terms" {
  (court, ceremony) = (Court.all[each(0..5)], Ceremony.all[each(0..6)])
  for rival in Court.all.filter(guest => guest != court) {
    for wish in [Wish.outdo(rival), :beside(rival), :banish(rival)] {
      expect courts_named(grounds(Demand { court, ceremony, wish }, happy_monday())) == [rival]
    }
  }
}

// The stage's labels, from the one that has most of a quality to the one that has least.
const earliness: List<Text> = ["First", "Early", "On time", "Late", "Last"]
const depth: List<Text> = ["To the floor", "To the knee", "To the waist", "A nod", "An eyebrow"]
const warmth: List<Text> = ["By the fire", "Warm", "Mild", "Chilly", "In the draft"]
const bulk: List<Text> = ["Elephant", "Harp", "Clock", "Cheese", "Thimble"]
const length: List<Text> = ["An hour", "Half an hour", "Ten minutes", "A sentence", "A word"]

fn has_more(scale: [Text], own: Text, other: Text) -> Bool {
  (scale.find(own) else panic("no {own}")) < (scale.find(other) else panic("no {other}"))
}

table steps_from_center(label: Str) -> Int {
  "Center"          => 0
  "Left" or "Right" => 1
  else              => 2
}

fn compares(words: Str, own: Text, other: Text) -> Bool {
  match words {
    "arrive before" => has_more(earliness, own, other)
    "arrive after" => has_more(earliness, other, own)
    "get a deeper bow than" => has_more(depth, own, other)
    "get a slighter bow than" => has_more(depth, other, own)
    "sit nearer the fire than" => has_more(warmth, own, other)
    "get a larger gift than" => has_more(bulk, own, other)
    "get a smaller gift than" => has_more(bulk, other, own)
    "get a longer toast than" => has_more(length, own, other)
    "get a shorter toast than" => has_more(length, other, own)
    "be painted nearer the center than" => steps_from_center(own) < steps_from_center(other)
    "be painted nearer the edge than" => steps_from_center(own) > steps_from_center(other)
    else => panic("no such comparison: {words}")
  }
}

// Whether a player who has only the words and the stage would say that a demand is met.
fn seems_met(words: Str, plan: Plan, ceremony: Ceremony, court: Court, rival: Court) -> Bool {
  condition = words.strip_prefix("{court_name(court)} must ") else panic("not his: {words}")
  (occasion, name) = (ceremony_name(ceremony), court_name(rival))
  own = plan.place_of(ceremony, court) else return false
  other = plan.place_of(ceremony, rival)
  if condition == "be present at {occasion}." { return true }
  if condition == "be next to {name} at {occasion}." {
    return other is some(place) and (place == own - 1 or place == own + 1)
  }

  if condition == "be at {occasion} while {name} is with the peacocks." { return other is none }
  if condition.strip_suffix(" {name}, with both present.") is some(comparison) {
    return other is some(place)
      and compares(comparison, place_name(ceremony, own), place_name(ceremony, place))
  }

  prized = condition.strip_prefix("have ") else panic("no such demand: {words}")
  places_meant(prized[..prized.size - 1]).has(place_name(ceremony, own))
}

test "every demand is met just when its words say, wherever the two guests are" {
  (court, ceremony) = (Court.all[each(0..5)], Ceremony.all[each(0..6)])

  // A court only competes at a ceremony that it counts.
  is_counted = custom_of(court, ceremony) is not none
  for rival in Court.all.filter(guest => guest != court) {
    var wishes: List<Wish> = [:attend, :beside(rival), :banish(rival)]
    if is_counted { wishes.extend([:best_place, :outdo(rival)]) }
    for plan in placings(ceremony, court, rival) {
      for wish in wishes {
        demand = Demand { court, ceremony, wish }
        expect demand.is_met(plan) == seems_met(terms(demand), plan, ceremony, court, rival)
      }
    }
  }
}

// Every pair of places for two guests, with nobody or each of the five sent to the peacocks.
fn placings(ceremony: Ceremony, one: Court, other: Court) -> List<Plan> {
  var plans = List<Plan>()
  for first in 0..5 {
    for second in 0..5 {
      if first == second { continue }
      var plan = Plan.draft(:thursday)
      plan.apply(ceremony, Move { guest: one, place: first })
      plan.apply(ceremony, Move { guest: other, place: second })
      plans.push(plan)
      for guest in Court.all {
        plan.apply(ceremony, Move { guest, place: none })
        plans.push(plan)
      }
    }
  }

  plans
}
