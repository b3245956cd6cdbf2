import ./budget { draw_monday }
import ./demands { Demand }
import ./protocol { Day }
import ./ranking { puts_everyone_first }
import ./samples {
  careless_afternoon, frugal_monday, happy_monday, play_day, summit_after, won_alone,
}

test "each morning brings more demands, and the fourth night brings the treaty" {
  seed = each(0..20)
  var summit = Summit()
  for demand_count in [0, 2, 3, 5] {
    expect summit.phase == :morning and summit.agenda.demands.size == demand_count
    play_day(edit summit, copy summit.agenda.solution, seed)
  }

  expect summit.phase == :signed
}

test "a slight stops the summit" {
  var summit = Summit()
  play_day(edit summit, Plan.draft(:monday), 0)
  expect summit.phase == :night and summit.plan.day == :monday
}

test "an unmet demand stops the summit, though everyone comes first" {
  var summit = Summit()
  play_day(edit summit, happy_monday(), 0)
  play_day(edit summit, Agenda(:tuesday).solution, 0)
  expect slights_nobody(summit.plan)
  expect summit.phase == :night and summit.plan.day == :tuesday
}

test "a saved summit reads back, but not with a forged signature" {
  saved = json.encode(Summit())
  expect json.try_decode<Summit>(saved) == Summit()
  expect json.try_decode<Summit>(saved.replace("morning", "signed")) is none
}

test "a signed treaty stays as it is, whatever is tried" {
  var summit = Summit()
  for _ in Day.all { play_day(edit summit, copy summit.agenda.solution, 0) }
  treaty = copy summit
  play_day(edit summit, Plan.draft(:thursday), 0)
  expect treaty.phase == :signed and summit == treaty
}

test "every night's seed reaches the courts" {
  morning = summit_after(each(0..3), 0)
  replies = List.filled_by(10, seed => {
    var summit = copy morning
    play_day(edit summit, morning.agenda.solution, seed)
    summit.agenda.demands
  })

  expect Set.of(replies).size >= 8
}

// Whether a save is read, if it has these courts ask to be at the gate, and records these days.
fn is_believed(day: Day, demanding: [Court], recorded: [Day]) -> Bool {
  saved = json.fill(
    `{"phase": "morning", "plan": ?, "agenda": {"demands": ?, "solution": ?}, "earlier_days": ?}`,
    Plan.draft(day),
    demanding.map(court => Demand { court, ceremony: :gate, wish: :attend }),
    Agenda(day).solution,
    recorded.map(earlier => Agenda(earlier).solution),
  )

  json.try_decode<Summit>(saved) is not none
}

test "a save is read just when each of its demands has a reply to itself" {
  day = Day.all[each(0..4)]
  demanding = List.filled_by(each(0..4), _ => Court.all[each(0..5)])
  is_announced =
    Set.of(demanding).size == demanding.size and (day != :monday or demanding.is_empty())
  expect is_believed(day, demanding, Day.all[..Int(day)]) == is_announced
}

test "a save is read just when it records each earlier day, in order" {
  day = Day.all[each(0..4)]
  recorded = List.filled_by(each(0..4), _ => Day.all[each(0..4)])
  expect is_believed(day, [], recorded) == (recorded == Day.all[..Int(day)])
}

test "an afternoon that's over its allowance isn't held, though everyone comes first" {
  var summit = frugal_monday()
  play_day(edit summit, happy_monday(), 0)
  expect summit.phase == :afternoon and summit.budgets == frugal_monday().budgets
}

test "each frugal morning's cards are yesterday's afternoon, plus the clerks' draft" {
  days = each(1..4)
  summit = won_alone(frugal_monday(), days, each(0..3))
  morning = summit.budgets[days].morning
  expect morning == summit.plan
  expect morning.lineups[..days + 2] == summit.earlier_days[days - 1].lineups[..days + 2]
  expect morning.lineups[days + 2] == Plan.draft(:thursday).lineups[days + 2]
}

test "the courts make the same demands of a frugal summit as of an ordinary one" {
  seed = each(0..3)
  frugal = won_alone(frugal_monday(), 3, seed)
  var ordinary = Summit()
  for held in frugal.earlier_days { play_day(edit ordinary, held, seed) }
  expect ordinary.agenda == frugal.agenda and ordinary.budgets.is_empty()
}

test "from any stage of a frugal day, the chamberlain's moves spend the allowance on a win" (
  day: Day,
  seed: Int,
) {
  set_time_limit(2m)
  var begun = Summit()
  begun.begin_frugally(draw_monday(seed).lineups)
  var summit = won_alone(begun, Int(day), seed)
  summit.prepare()
  summit.arrange(careless_afternoon(day, seed).lineups)
  var cards_away = 31
  while summit.ask_chamberlain() is some(advice) and advice.step is some(step) {
    expect advice.cards_away < cards_away
    cards_away = advice.cards_away
    summit.arrange(step.taken_from(summit.plan).lineups)
  }

  expect puts_everyone_first(summit.plan) and summit.is_agreed()
  expect summit.budget()?.spent_on(summit.plan) == summit.budget()?.allowance()
  expect summit.budgets.map(budget => budget.was_chamberlain_asked)
    == List.filled(Int(day), false) + [true]
}

test "a summit can't turn frugal, or draw its cards again, once it has begun" {
  var ordinary = Summit()
  ordinary.prepare()
  begun = [ordinary, summit_after(1, 0), frugal_monday()][each(0..3)]
  var summit = copy begun
  summit.begin_frugally(happy_monday().lineups)
  expect summit == begun
}

test "a frugal save reads back, but not with a night that's over its allowance" {
  var summit = won_alone(frugal_monday(), each(0..4), 0)
  summit.prepare()
  expect json.try_decode<Summit>(json.encode(summit)) == summit
  at_night = json.encode(summit).replace("afternoon", "night")
  expect json.try_decode<Summit>(at_night) is not none

  summit.arrange(careless_afternoon(summit.plan.day, 1).lineups)
  expect json.try_decode<Summit>(json.encode(summit)) == summit
  expect json.try_decode<Summit>(json.encode(summit).replace("afternoon", "night")) is none
}
