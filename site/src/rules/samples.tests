// Afternoons that several tests use. Their counts were worked out by hand.
import ./plan { Lineup, Plan }

pub fn monday_of(gate: Lineup, bows: Lineup, fire: Lineup) -> Plan {
  later = Plan.draft(:monday).lineups
  Plan { day: :monday, lineups: [gate, bows, fire, later[3], later[4], later[5]] }
}

// Everyone counts himself first, and everyone sees everything.
pub fn happy_monday() -> Plan {
  monday_of(
    Lineup.in_order([:karsk, :hrimm, :aubrenne, :oum, :lull]),
    Lineup.in_order([:aubrenne, :karsk, :lull, :hrimm, :oum]),
    Lineup.in_order([:hrimm, :lull, :karsk, :aubrenne, :oum]),
  )
}
