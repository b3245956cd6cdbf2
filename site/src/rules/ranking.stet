// How an ambassador, as the judge, ranks the five guests.
import ./customs { Honor, custom_of }
import ./plan { Plan }
import ./protocol { Ceremony, Court }

// What the judge thinks one ceremony was worth to one guest.
pub fn honor(plan: Plan, judge: Court, guest: Court, ceremony: Ceremony) -> Honor {
  if not plan.attends(ceremony, judge) { return 0 }
  custom = custom_of(judge, ceremony) else return 0
  place = plan.place_of(ceremony, guest) else return 0
  custom.honor(place)
}

pub fn tally(plan: Plan, judge: Court, guest: Court) -> Int {
  Ceremony.all.sum(ceremony => Int(honor(plan, judge, guest, ceremony)))
}

// The other guest whom the judge counts highest. Of several, it's the first in Court's order.
pub fn closest_rival(plan: Plan, judge: Court) -> Court {
  claim result != judge
  claim every other: Court {
    other == judge or tally(plan, judge, other) <= tally(plan, judge, result)
  }

  others = Court.all.filter(guest => guest != judge)
  others.min_by(guest => -tally(plan, judge, guest)) else panic("there are four other guests")
}

// How far the judge counts himself ahead of everyone else. It's negative if he's behind.
pub fn lead(plan: Plan, judge: Court) -> Int {
  tally(plan, judge, judge) - tally(plan, judge, closest_rival(plan, judge))
}

pub type Standing = first | level_with(Court) | below(Court)

pub fn standing(plan: Plan, judge: Court) -> Standing {
  spec own = tally(plan, judge, judge)
  claim match result {
    :first => every other: Court { other == judge or tally(plan, judge, other) < own }
    :level_with(rival) => rival != judge
      and tally(plan, judge, rival) == own
      and every other: Court { tally(plan, judge, other) <= own }
    :below(rival) => tally(plan, judge, rival) > own
  }

  margin = lead(plan, judge)
  if margin > 0 { return :first }
  rival = closest_rival(plan, judge)
  if margin == 0 { :level_with(rival) } else { :below(rival) }
}

// The guests from highest to lowest. The judge puts himself before anyone he's level with.
pub fn ranking(plan: Plan, judge: Court) -> List<Court> {
  claim is_permutation(result, Court.all)
  claim every i in 1..result.size {
    tally(plan, judge, result[i - 1]) >= tally(plan, judge, result[i])
  }

  Court.all.sorted_by(guest => (-tally(plan, judge, guest), guest != judge))
}

pub fn slights_nobody(plan: Plan) -> Bool {
  claim result == every judge: Court {
    every other: Court { tally(plan, judge, other) <= tally(plan, judge, judge) }
  }

  Court.all.all(judge => standing(plan, judge) is not :below(_))
}

pub fn puts_everyone_first(plan: Plan) -> Bool {
  claim result == every judge: Court {
    every other: Court {
      other == judge or tally(plan, judge, other) < tally(plan, judge, judge)
    }
  }

  Court.all.all(judge => standing(plan, judge) == :first)
}

// Two afternoons that differ only in ceremonies that the judge missed get the same count from him.
pub proof fn counts_only_what_he_attended(a: Plan, b: Plan, judge: Court, guest: Court) {
  require every ceremony: Ceremony {
    a.attends(ceremony, judge) == b.attends(ceremony, judge)
      and (not a.attends(ceremony, judge) or a.lineup(ceremony) == b.lineup(ceremony))
  }

  claim tally(a, judge, guest) == tally(b, judge, guest)
}

// A judge gives a place the same worth on any day, whoever has it, even if that's himself.
pub proof fn customs_are_fixed(
  a: Plan,
  b: Plan,
  judge: Court,
  ceremony: Ceremony,
  one: Court,
  other: Court,
) {
  require a.attends(ceremony, judge) and b.attends(ceremony, judge)
  require a.place_of(ceremony, one) == b.place_of(ceremony, other)
  claim honor(a, judge, one, ceremony) == honor(b, judge, other, ceremony)
}

// With the peacocks, a guest earns nothing and a judge counts nothing. Otherwise the guest earns
// what his place is worth by the judge's custom, and the count adds that up.
pub proof fn counts_by_custom(plan: Plan, judge: Court, guest: Court) {
  claim tally(plan, judge, guest) == Ceremony.all.sum(ceremony => {
    are_both_there = plan.attends(ceremony, judge) and plan.attends(ceremony, guest)
    if are_both_there and custom_of(judge, ceremony) is some(custom) {
      Int(custom.honor(plan.lineup(ceremony).place_kept_for(guest)))
    } else {
      0
    }
  })
}
