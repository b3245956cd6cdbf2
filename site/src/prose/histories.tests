import ../rules/ranking { tally }
import ../rules/samples { agreeable_afternoon }
import ./reader { courts_named, is_eyewitness_truth, read_facts }

test "a history tells its own ambassador's events and no others" (seed: Int) {
  plan = agreeable_afternoon(:thursday, seed)
  for court in Court.all {
    dispatch = Dispatch(plan, court)
    told = read_facts(evidence(dispatch).join(" "), court, book(court).hero)
    expect not told.is_empty() and told.all(event => is_eyewitness_truth(plan, court, event))
    expect told.size == dispatch.events.size and dispatch.events.all(event => told.has(event))
  }
}

test "a history has a footnote just when there was a tie, and it names an equal" (seed: Int) {
  plan = agreeable_afternoon(:thursday, seed)
  for court in Court.all {
    own = tally(plan, court, court)
    equals = Court.all.filter(guest => guest != court and tally(plan, court, guest) == own)
    if footnote(Dispatch(plan, court)) is some(note) {
      named = courts_named(note)
      expect named.size == 1 and equals.has(named[0])
    } else {
      expect equals.is_empty()
    }
  }
}
