// What the master of ceremonies decides: who takes which place, and who sees the peacocks.
import json { Json }
import ./protocol { Ceremony, Court, Day, Place }

// One ceremony's places, by court. `away` is the guest who is with the peacocks, by the name that
// saves have always used. His place is kept for him, and stands empty.
pub type Lineup { places: [Place; 5], pub readonly away: Court? }
  claim every a in 0..5 {
    every b in 0..a { @places[a] != @places[b] }
  }

pub Lineup is Json

// A guest takes a place, or if that's none, is led off to see the peacocks.
pub data Move { guest: Court, place: Place? }

pub fn Lineup.new() -> Lineup { Lineup { places: [0, 1, 2, 3, 4], away: none } }

// `order` lists the guests from place 0 to place 4.
pub fn Lineup.in_order(order: [Court; 5], away: Court? = none) -> Lineup {
  var lineup = Lineup()
  for place, guest in order { lineup.apply(Move { guest, place }) }
  lineup.away = away
  lineup
}

// All 720 of them: 120 orders, in each of which nobody or one of the five is with the peacocks.
pub fn all_lineups() -> List<Lineup> {
  claim every lineup: Lineup { result.has(lineup) }

  var lineups = List<Lineup>()
  for code in 0..3125 {
    invariant every lineup: Lineup { code_of(lineup) >= code or lineups.has(lineup) }

    places: [Place; 5] = [code / 625, code / 125 % 5, code / 25 % 5, code / 5 % 5, code % 5]
    if not (places.has(0) and places.has(1) and places.has(2) and places.has(3) and places.has(4)) {
      continue
    }

    lineups.push(Lineup { places, away: none })
    for guest in Court.all { lineups.push(Lineup { places, away: guest }) }
  }

  lineups
}

// A lineup's places, as the digits of a number in base 5.
spec fn code_of(lineup: Lineup) -> Int {
  [a, b, c, d, e] = lineup.places
  625 * a + 125 * b + 25 * c + 5 * d + e
}

pub fn Lineup.place_kept_for(self, guest: Court) -> Place { @places[Int(guest)] }

// Returns none for the guest who is with the peacocks.
pub fn Lineup.place_of(self, guest: Court) -> Place? {
  if @away == guest { none } else { @place_kept_for(guest) }
}

// Whoever had the place gets the mover's old one. The peacocks see one guest at a time, so whoever
// was with them comes back.
pub fn Lineup.apply(edit self, move: Move) {
  claim @place_of(move.guest) == move.place
  claim if move.place is none { @away == move.guest and @places == old @places }

  // It's a trade, so nobody else moves, or comes back from the peacocks.
  claim if move.place is some(place) {
    every other: Court {
      had = old @place_kept_for(other)
      other == move.guest
        or (@place_kept_for(other)
            == if had == place { old @place_kept_for(move.guest) } else { had }
          and (@away == other) == (old @away == other))
    }
  }

  guest = move.guest
  place = move.place else {
    @away = guest
    return
  }

  var places = @places
  if places.find(place) is some(holder) { places[holder] = places[Int(guest)] }
  places[Int(guest)] = place
  @places = places
  if @away == guest { @away = none }
}

// One afternoon. It has a lineup for every ceremony, but only those that its day holds take place.
pub data Plan { day: Day, lineups: [Lineup; 6] }
Plan is Json

pub fn Plan.lineup(self, ceremony: Ceremony) -> read Lineup { @lineups[Int(ceremony)] }

// Returns none if the guest is with the peacocks, or the ceremony isn't held.
pub fn Plan.place_of(self, ceremony: Ceremony, guest: Court) -> Place? {
  if @day.holds(ceremony) { @lineup(ceremony).place_of(guest) } else { none }
}

pub fn Plan.attends(self, ceremony: Ceremony, guest: Court) -> Bool {
  // Monday has three ceremonies, each morning adds one, and a guest misses one only for the
  // peacocks.
  claim result == (Int(ceremony) < 3 + Int(@day) and @lineups[Int(ceremony)].away != guest)

  @place_of(ceremony, guest) is not none
}

pub fn Plan.apply(edit self, ceremony: Ceremony, move: Move) { @lineups[Int(ceremony)].apply(move) }

// The clerks' draft, which was drawn up with no thought for anybody's feelings.
pub fn Plan.draft(day: Day) -> Plan {
  Plan {
    day,
    lineups: [
      Lineup.in_order([:karsk, :lull, :aubrenne, :oum, :hrimm]),
      Lineup.in_order([:karsk, :hrimm, :aubrenne, :oum, :lull]),
      Lineup.in_order([:oum, :lull, :karsk, :aubrenne, :hrimm]),
      Lineup.in_order([:lull, :oum, :karsk, :hrimm, :aubrenne]),
      Lineup.in_order([:hrimm, :karsk, :oum, :aubrenne, :lull]),
      Lineup.in_order([:aubrenne, :hrimm, :oum, :karsk, :lull]),
    ],
  }
}

pub proof fn no_place_is_shared(plan: Plan, ceremony: Ceremony, a: Court, b: Court) {
  claim if a != b and plan.attends(ceremony, a) {
    plan.place_of(ceremony, a) != plan.place_of(ceremony, b)
  }
}
