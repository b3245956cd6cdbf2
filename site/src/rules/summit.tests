import ./demands { Demand }
import ./protocol { Day }
import ./samples { happy_monday, summit_after }

fn play_day(edit summit: Summit, plan: Plan, seed: Int) {
  summit.prepare()
  summit.arrange(plan.lineups)
  summit.hold_ceremonies()
  summit.send_dispatches(seed)
}

test "each morning brings more demands, and the fourth night brings the treaty" {
  seed = each(0..20)
  var summit = Summit()
  for demand_count in [0, 2, 3, 5] {
    expect summit.phase == :morning and summit.agenda.demands.size == demand_count
    play_day(edit summit, copy summit.agenda.solution, seed)
  }

  expect summit.phase == :signed
}

test "a slight stops the summit" {
  var summit = Summit()
  play_day(edit summit, Plan.draft(:monday), 0)
  expect summit.phase == :night and summit.plan.day == :monday
}

test "an unmet demand stops the summit, though everyone comes first" {
  var summit = Summit()
  play_day(edit summit, happy_monday(), 0)
  play_day(edit summit, Agenda(:tuesday).solution, 0)
  expect slights_nobody(summit.plan)
  expect summit.phase == :night and summit.plan.day == :tuesday
}

test "a saved summit reads back, but not with a forged signature" {
  saved = json.encode(Summit())
  expect json.try_decode<Summit>(saved) == Summit()
  expect json.try_decode<Summit>(saved.replace("morning", "signed")) is none
}

test "a signed treaty stays as it is, whatever is tried" {
  var summit = Summit()
  for _ in Day.all { play_day(edit summit, copy summit.agenda.solution, 0) }
  treaty = copy summit
  play_day(edit summit, Plan.draft(:thursday), 0)
  expect treaty.phase == :signed and summit == treaty
}

test "every night's seed reaches the courts" {
  morning = summit_after(each(0..3), 0)
  replies = List.filled_by(10, seed => {
    var summit = copy morning
    play_day(edit summit, morning.agenda.solution, seed)
    summit.agenda.demands
  })

  expect Set.of(replies).size >= 8
}

// Whether a save is read, if it has these courts ask to be at the gate, and records these days.
fn is_believed(day: Day, demanding: [Court], recorded: [Day]) -> Bool {
  saved = json.fill(
    `{"phase": "morning", "plan": ?, "agenda": {"demands": ?, "solution": ?}, "earlier_days": ?}`,
    Plan.draft(day),
    demanding.map(court => Demand { court, ceremony: :gate, wish: :attend }),
    Agenda(day).solution,
    recorded.map(earlier => Agenda(earlier).solution),
  )

  json.try_decode<Summit>(saved) is not none
}

test "a save is read just when each of its demands has a reply to itself" {
  day = Day.all[each(0..4)]
  demanding = List.filled_by(each(0..4), _ => Court.all[each(0..5)])
  is_announced =
    Set.of(demanding).size == demanding.size and (day != :monday or demanding.is_empty())
  expect is_believed(day, demanding, Day.all[..Int(day)]) == is_announced
}

test "a save is read just when it records each earlier day, in order" {
  day = Day.all[each(0..4)]
  recorded = List.filled_by(each(0..4), _ => Day.all[each(0..4)])
  expect is_believed(day, [], recorded) == (recorded == Day.all[..Int(day)])
}
