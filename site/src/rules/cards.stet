// For each of the day's ceremonies, every guest has a card with his place or the peacocks on it.
import ./plan { Move, Plan }
import ./protocol { Ceremony, Court }

pub fn is_rewritten(before: Plan, after: Plan, ceremony: Ceremony, guest: Court) -> Bool {
  before.place_of(ceremony, guest) != after.place_of(ceremony, guest)
}

pub fn cards_apart_at(before: Plan, after: Plan, ceremony: Ceremony) -> Int {
  Court.all.count(guest => is_rewritten(before, after, ceremony, guest))
}

pub fn cards_apart(before: Plan, after: Plan) -> Int {
  // Each guest has one card for each ceremony of the day, with his place or the peacocks on it.
  claim if before.day == after.day {
    result == Ceremony.all.sum(
      at => Court.all.count(
        guest => before.day.holds(at)
          and before.lineup(at).place_of(guest) != after.lineup(at).place_of(guest)
      )
    )
  }

  Ceremony.all.sum(ceremony => cards_apart_at(before, after, ceremony))
}

pub data Step { ceremony: Ceremony, move: Move }

pub fn Step.taken_from(self, stage: Plan) -> Plan {
  var after = stage
  after.apply(@ceremony, @move)
  after
}

// Gives the first guest whose card is wrong the one that he has in `goal`. Whoever that displaces
// had a wrong card too, so no right one is ever spoiled.
pub fn step_toward(stage: Plan, goal: Plan) -> Step? {
  require stage.day == goal.day
  claim (result is none) == (cards_apart(stage, goal) == 0)
  claim if result is some(step) {
    stage.day.holds(step.ceremony)
      and cards_apart(step.taken_from(stage), goal) < cards_apart(stage, goal)
  }

  ceremony = try Ceremony.all.first_where(at => cards_apart_at(stage, goal, at) > 0)
  guest = try Court.all.first_where(court => is_rewritten(stage, goal, ceremony, court))
  step = Step { ceremony, move: Move { guest, place: goal.place_of(ceremony, guest) } }
  spec after = step.taken_from(stage)
  prove not is_rewritten(after, goal, ceremony, guest)
  prove every other: Court {
    if is_rewritten(after, goal, ceremony, other) { is_rewritten(stage, goal, ceremony, other) }
  }

  prove cards_apart_at(after, goal, ceremony) < cards_apart_at(stage, goal, ceremony)

  proof one_ceremony_nearer(stage, after, goal, ceremony)
  step
}

proof fn one_ceremony_nearer(stage: Plan, after: Plan, goal: Plan, ceremony: Ceremony) {
  require cards_apart_at(after, goal, ceremony) < cards_apart_at(stage, goal, ceremony)
  require every other: Ceremony {
    cards_apart_at(after, goal, other) <= cards_apart_at(stage, goal, other)
  }

  claim cards_apart(after, goal) < cards_apart(stage, goal)
}
