// What an ambassador adds to his letter when a rival has come down since yesterday. It's no part of
// his Dispatch, so the courts, the margins and the historians never hear of it.
import ./customs { custom_of }
import ./dispatch { Dispatch, Event, event_of }
import ./plan { Plan }
import ./protocol { Ceremony, Court }
import ./ranking { honor, tally }
import ./summit { Summit }

// The place that a rival had yesterday, if the author gloats over it tonight.
pub fn gloat(summit: Summit, author: Court) -> Event? {
  claim if summit.plan.day == :monday {
    result is none
  } else {
    yesterday = summit.earlier_days[Int(summit.plan.day) - 1]
    Int(yesterday.day) + 1 == Int(summit.plan.day)
      and result == greatest_fall(yesterday, summit.plan, author)
  }

  greatest_fall(try summit.earlier_days.last(), summit.plan, author)
}

// What a gloat over this guest at this ceremony would be worth, or 0 if there can't be one.
spec fn relish(
  yesterday: Plan,
  today: Plan,
  author: Court,
  guest: Court,
  ceremony: Ceremony,
) -> Int {
  custom = custom_of(author, ceremony) else return 0
  before = yesterday.place_of(ceremony, guest) else return 0
  now = today.place_of(ceremony, guest) else return 0
  may_gloat = guest != author
    and yesterday.attends(ceremony, author)
    and Dispatch(today, author).events.has(Event { ceremony, guest, place: now })
    and every other: Court { tally(today, author, other) <= tally(today, author, author) }
  if may_gloat { max(0, Int(custom.honor(before)) - custom.honor(now)) } else { 0 }
}

pub fn greatest_fall(yesterday: Plan, today: Plan, author: Court) -> Event? {
  // He gloats whenever he can, over the greatest fall, and a tie goes to the earlier ceremony.
  claim every ceremony: Ceremony {
    every guest: Court {
      other = relish(yesterday, today, author, guest, ceremony)
      if result is some(past) {
        chosen = relish(yesterday, today, author, past.guest, past.ceremony)
        chosen > 0 and chosen >= other and (chosen > other or Int(past.ceremony) <= Int(ceremony))
      } else {
        other == 0
      }
    }
  }

  // He invents nothing, and tells nothing that he didn't see for himself.
  claim if result is some(past) {
    past.place is not none
      and past.place == yesterday.place_of(past.ceremony, past.guest)
      and yesterday.attends(past.ceremony, author)
      and today.attends(past.ceremony, author)
  }

  // He never mocks himself, or a guest who stayed put or did as well as he did today.
  claim if result is some(past) {
    past.guest != author
      and past.place != today.place_of(past.ceremony, past.guest)
      and honor(today, author, past.guest, past.ceremony)
        < honor(today, author, author, past.ceremony)
  }

  dispatch = Dispatch(today, author)
  if dispatch.standing is :below(_) { return none }

  // He counted nothing of a ceremony that he missed yesterday, so he sees no fall there.
  fallen = dispatch.events.filter(event => {
    event.guest != author and event.place is not none and fall(yesterday, today, author, event) > 0
  })

  told = try fallen.min_by(event => (-fall(yesterday, today, author, event), Int(event.ceremony)))
  event_of(yesterday, told.ceremony, told.guest)
}

// By the judge's count, how much less the guest earned at this ceremony than he did yesterday.
fn fall(yesterday: Plan, today: Plan, judge: Court, event: Event) -> Int {
  honor(yesterday, judge, event.guest, event.ceremony)
    - honor(today, judge, event.guest, event.ceremony)
}
