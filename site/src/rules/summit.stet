// The whole visit, from Monday's first plan to Thursday's treaty.
import json { Json }
import ./agenda { Agenda }
import ./budget { Budget, is_exact }
import ./cards { cards_apart }
import ./chamberlain { Counsel, counsel, is_sound }
import ./dispatch { Dispatch }
import ./plan { Lineup, Plan }
import ./protocol { Court }
import ./ranking { slights_nobody, tally }
import ./replies { agenda_after, is_one_per_court, is_prompted_by }
import ./win { is_win }

// Replies come in the morning, the ceremonies fill the afternoon, and dispatches leave at night.
pub type Phase = morning | afternoon | night | signed
Phase is Json

pub type Summit {
  pub readonly phase: Phase,
  pub readonly plan: Plan,
  pub readonly agenda: Agenda,
  pub readonly earlier_days: List<Plan>,
  // A frugal summit has one for each day so far, and an ordinary one has none.
  pub readonly budgets: List<Budget> = [],
}
  // The treaty is signed only if nobody counts himself below another.
  claim if @phase == :signed {
    has_nobody_below(@plan) and @agenda.is_met(@plan) and @plan.day == :thursday
  }
  claim every plan in @earlier_days { has_nobody_below(plan) }
  claim @plan.day == @agenda.day() and @earlier_days.size == Int(@plan.day)
  claim every i in 0..@earlier_days.size { Int(@earlier_days[i].day) == i }
  // Each demand was announced. A reply has room for one, and no replies come on Monday.
  // allow(slow-guard): A sixth demand repeats a court, and so ends the loops.
  claim is_one_per_court(@agenda.demands) and (@plan.day != :monday or @agenda.demands.is_empty())
  claim @budgets.is_empty() or @budgets.size == @earlier_days.size + 1
  claim every i in 0..@budgets.size { Int(@budgets[i].morning.day) == i }
  // No afternoon is held over its allowance.
  claim every i in 1..@budgets.size { @budgets[i - 1].covers(@earlier_days[i - 1]) }
  claim if @budgets.last() is some(today) and @phase is :night | :signed { today.covers(@plan) }
  // Today can be won within its allowance.
  claim if @budgets.last() is some(today) {
    today.cheapest_win.day == @plan.day and is_win(today.cheapest_win, @agenda.demands, none)
  }
  // Nothing reopens a signed treaty.
  claim every method {
    if old @phase == :signed { identical(self, old self) }
  }
  // The record of earlier days only ever gains the afternoon that was held, as that day ends.
  claim every method {
    if @plan.day == old @plan.day {
      @earlier_days == old @earlier_days and @agenda == old @agenda
    } else {
      old @phase == :night and @earlier_days == old @earlier_days + [old @plan]
    }
  }
  // A new day's demands are within its limit. They answer the dispatches from the afternoon that
  // was held, and staging that again wouldn't meet any. None of this is asked of a save, or a
  // change to the limits or the dispatches would cost players their summits.
  claim every method {
    if @plan.day != old @plan.day {
      @agenda.demands.size <= [0, 2, 3, 5][Int(@plan.day)] and every demand in @agenda.demands {
        is_prompted_by(demand, Dispatch(old @plan, demand.court))
          and not demand.is_met(Plan { ..old @plan, day: @plan.day })
      }
    }
  }
  // A summit turns frugal only at its opening, and stays so.
  claim every method {
    @budgets.is_empty() == old @budgets.is_empty()
      or old (@phase == :morning and @plan.day == :monday and @budgets.is_empty())
  }
  // A day's cards and its allowance never change, and a question to the chamberlain is never
  // erased.
  claim every method {
    every day, before in old @budgets {
      @budgets.get(day) is some(now)
        and now.morning == before.morning
        and now.allowance() == before.allowance()
        and (now.was_chamberlain_asked or not before.was_chamberlain_asked)
    }
  }
  // A frugal day begins with no card rewritten, nobody asked, and the least allowance that can win
  // it.
  claim every method {
    if @budgets.size != old @budgets.size and @budgets.last() is some(today) {
      today.morning == @plan
        and not today.was_chamberlain_asked
        and is_exact(today, @agenda.demands)
    }
  }

pub Summit is Json

// This goes over Court.all, and not the type, so that it can be run on a saved summit as it's read.
spec fn has_nobody_below(plan: Plan) -> Bool {
  every judge in Court.all {
    every other in Court.all { tally(plan, judge, other) <= tally(plan, judge, judge) }
  }
}

pub fn Summit.new() -> Summit {
  claim result.phase == :morning and result.plan.day == :monday and result.agenda.demands.is_empty()

  Summit { phase: :morning, plan: Plan.draft(:monday), agenda: Agenda(:monday), earlier_days: [] }
}

// Returns none in an ordinary summit.
pub fn Summit.budget(self) -> read Budget? { @budgets.last() }

// Starts a frugal summit's first afternoon, with these cards. It can only be chosen at the opening.
pub fn Summit.begin_frugally(edit self, cards: [Lineup; 6]) {
  claim if old (@phase == :morning and @plan.day == :monday and @budgets.is_empty()) {
    @phase == :afternoon and @plan.lineups == cards and @budgets.size == 1
  } else {
    identical(self, old self)
  }

  if @phase != :morning or @plan.day != :monday or not @budgets.is_empty() { return }
  @plan.lineups = cards
  @budgets.push(Budget(@plan, @agenda))
  @phase = :afternoon
}

// Starts the afternoon, or goes back to it before the night's dispatches have been sent.
pub fn Summit.prepare(edit self) {
  claim @plan == old @plan and (@phase == :afternoon or old @phase == :signed)

  if @phase != :signed { @phase = :afternoon }
}

pub fn Summit.arrange(edit self, lineups: [Lineup; 6]) {
  // Once the dispatches are written, what they describe can't be changed behind their backs.
  claim if old @phase != :afternoon { identical(self, old self) }
  claim if old @phase == :afternoon { @phase == :afternoon and @plan.lineups == lineups }

  if @phase == :afternoon { @plan.lineups = lineups }
}

// There's no other way to hear him, so a frugal summit's account can't miss it.
pub fn Summit.ask_chamberlain(edit self) -> Counsel? {
  claim (result is none) == (@phase != :afternoon)
  claim @phase == old @phase and @plan == old @plan
  claim if result is some(advice) {
    is_sound(advice, @plan, @agenda.demands, @budget()?.limit())
      and if @budget() is some(today) { today.was_chamberlain_asked }
  }

  if @phase != :afternoon { return none }
  if edit @budgets.last() is some(today) { today.was_chamberlain_asked = true }
  known_win = @budget()?.cheapest_win else @agenda.solution
  counsel(@plan, @agenda.demands, @budget()?.limit(), known_win)
}

pub fn Summit.is_affordable(self) -> Bool {
  claim result
    == if @budgets.last() is some(today) {
      cards_apart(today.morning, @plan) <= cards_apart(today.morning, today.cheapest_win)
    }

  @budget()?.covers(@plan) else true
}

pub fn Summit.hold_ceremonies(edit self) {
  claim @plan == old @plan
  claim @phase
    == if old (@phase == :afternoon and @is_affordable()) { Phase.night } else { old @phase }

  if @phase == :afternoon and @is_affordable() { @phase = :night }
}

pub fn Summit.is_agreed(self) -> Bool { slights_nobody(@plan) and @agenda.is_met(@plan) }

// Leads to the next morning, or on the last night to the treaty. `seed` settles the courts' whims.
pub fn Summit.send_dispatches(edit self, seed: Int) {
  spec may_go_on = old (@phase == :night and has_nobody_below(@plan) and @agenda.is_met(@plan))
  claim if not may_go_on { identical(self, old self) }
  claim if may_go_on {
    if old @plan.day == :thursday {
      @phase == :signed
    } else {
      @phase == :morning and Int(@plan.day) == Int(old @plan.day) + 1
    }
  }

  // The treaty is signed on the afternoon that was staged, and a new day starts out like the last.
  claim @plan.lineups == old @plan.lineups

  if @phase != :night or not @is_agreed() { return }
  tomorrow = @plan.day.next() else {
    @phase = :signed
    return
  }

  @agenda = agenda_after(@plan, tomorrow, seed)
  @earlier_days.push(@plan)
  @plan.day = tomorrow
  @phase = :morning
  if not @budgets.is_empty() { @budgets.push(Budget(@plan, @agenda)) }
}
