import random
import ./agenda { Agenda }
import ./plan { Lineup, all_lineups }
import ./protocol { Court, Day }
import ./ranking { puts_everyone_first }
import ./samples { costly_thursday, meddle, summit_after }

fn fewest_cards(stage: Plan, agenda: Agenda) -> Int {
  cards_apart(stage, nearest_win(stage, agenda.demands, none, agenda.solution))
}

test "the clerks' Monday takes 7 cards to win, and the costly Thursday takes 9" {
  expect fewest_cards(Plan.draft(:monday), Agenda(:monday)) == 7
  (morning, agenda) = costly_thursday()
  expect fewest_cards(morning, agenda) == 9
}

// The slow model: every afternoon within so many cards of the stage, with nothing ruled out.
fn afternoons_within(stage: Plan, cards: Int) -> List<(Plan, Int)> {
  var reached: List<(Plan, Int)> = [(stage, 0)]
  for ceremony in stage.day.ceremonies() {
    choices = all_lineups()
      .map(lineup => (lineup, differences(lineup, stage.lineup(ceremony))))
      .filter(((_, cost)) => cost <= cards)
    var next = List<(Plan, Int)>()
    for (plan, spent) in reached {
      for (lineup, cost) in choices {
        if spent + cost > cards { continue }
        var changed = plan
        changed.lineups[Int(ceremony)] = lineup
        next.push((changed, spent + cost))
      }
    }

    reached = next
  }

  reached
}

fn differences(a: Lineup, b: Lineup) -> Int {
  Court.all.count(guest => a.place_of(guest) != b.place_of(guest))
}

fn rewritten(morning: Plan, plan: Plan) -> Int {
  plan.day.ceremonies().sum(at => differences(morning.lineup(at), plan.lineup(at)))
}

// Two moves change at most four cards, which is as far as the model can look in good time.
fn disturbed(plan: Plan, seed: Int) -> Plan {
  var stage = plan, rng = random.new(seed)
  for _ in 0..2 { meddle(edit stage, edit rng) }
  stage
}

test "there are 720 lineups, all different" {
  expect all_lineups().size == 720 and Set.of(all_lineups()).size == 720
}

test "the win that's found is as near as any that the slow model finds, with a limit or without" {
  set_time_limit(2m)
  (summit, seed) = (summit_after(each(0..4), 1), each(0..6))
  agenda = summit.agenda
  known = nearest_win(summit.plan, agenda.demands, none, agenda.solution)
  allowance = rewritten(summit.plan, known)
  limit = if each(false, true) {
    some(Limit { morning: summit.plan, cards: allowance })
  } else {
    none
  }

  stage = disturbed(known, seed)
  found =
    nearest_win(stage, agenda.demands, limit, if limit is none { agenda.solution } else { known })

  wins = afternoons_within(stage, rewritten(stage, found)).filter(
    ((plan, _)) => agenda.is_met(plan)
      and (limit is none or rewritten(summit.plan, plan) <= allowance)
      and puts_everyone_first(plan)
  )
  expect wins.map(((_, cards)) => cards).min() == rewritten(stage, found)
  expect wins.any(((plan, _)) => rewritten(plan, found) == 0)
}
