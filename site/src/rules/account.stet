// The Duchess's account of a frugal summit.
import ./protocol { Day }
import ./ranking { puts_everyone_first }
import ./summit { Summit }

pub data Entry {
  day: Day,
  rewritten: Int,
  allowance: Int,
  did_all_come_first: Bool,
  was_chamberlain_asked: Bool,
}

// One entry for each day so far. An ordinary summit has none.
pub fn account(summit: Summit) -> List<Entry> {
  claim result.size == summit.budgets.size
  claim every day, entry in result { Int(entry.day) == day }
  claim if summit.phase == :signed {
    every entry in result { entry.rewritten <= entry.allowance }
  }

  List.filled_by(summit.budgets.size, day => {
    budget = summit.budgets[day]
    held = summit.earlier_days.get(day) else summit.plan
    Entry {
      day: held.day,
      rewritten: budget.spent_on(held),
      allowance: budget.allowance(),
      did_all_come_first: puts_everyone_first(held),
      was_chamberlain_asked: budget.was_chamberlain_asked,
    }
  })
}

pub fn is_flawless(entries: [Entry]) -> Bool {
  entries.size == Day.all.size
    and entries.all(entry => entry.did_all_come_first and not entry.was_chamberlain_asked)
}
