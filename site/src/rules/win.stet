// A win is an afternoon that meets the day's demands, puts all five first alone, and keeps within
// any limit on its cards.
import ./cards { cards_apart, cards_apart_at }
import ./demands { Demand }
import ./plan { Plan }
import ./protocol { Ceremony, Court }
import ./ranking { honor, puts_everyone_first, tally }

// No more than this many cards may differ from the morning's. A day has at most 30.
pub data Limit { morning: Plan, cards: Int } where 0 <= cards <= 30

pub fn is_win(plan: Plan, demands: [Demand], limit: Limit?) -> Bool {
  claim if limit is none {
    result == (puts_everyone_first(plan) and every demand in demands { demand.is_met(plan) })
  }

  if limit is some(most) and cards_apart(most.morning, plan) > most.cards { return false }
  puts_everyone_first(plan) and demands.all(demand => demand.is_met(plan))
}

// Of all the ways to stage the day, none that's within so many cards of the stage is a win.
pub spec fn has_no_win_within(cards: Int, stage: Plan, demands: [Demand], limit: Limit?) -> Bool {
  every other: Plan {
    if other.day == stage.day and is_win(other, demands, limit) {
      cards_apart(stage, other) > cards
    }
  }
}

// Afternoons with the same cards are judged the same.
pub proof fn only_cards_count(a: Plan, b: Plan, demands: [Demand], limit: Limit?) {
  require a.day == b.day and cards_apart(a, b) == 0
  claim is_win(a, demands, limit) == is_win(b, demands, limit)

  prove every ceremony: Ceremony {
    every guest: Court { a.place_of(ceremony, guest) == b.place_of(ceremony, guest) }
  }

  prove every judge: Court {
    every guest: Court { tally(a, judge, guest) == tally(b, judge, guest) }
  } by {
    prove every ceremony: Ceremony {
      honor(a, judge, guest, ceremony) == honor(b, judge, guest, ceremony)
    }
  }

  prove every demand in demands { demand.is_met(a) == demand.is_met(b) }
  prove puts_everyone_first(a) == puts_everyone_first(b)

  if limit is some(most) {
    prove every ceremony: Ceremony {
      cards_apart_at(most.morning, a, ceremony) == cards_apart_at(most.morning, b, ceremony)
    }

    prove cards_apart(most.morning, a) == cards_apart(most.morning, b)
  }
}
