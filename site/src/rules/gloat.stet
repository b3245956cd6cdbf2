// What an ambassador adds to his letter when a rival has come down since yesterday. It's no part of
// his Dispatch, so the courts, the margins and the historians never hear of it.
import ./dispatch { Dispatch, Event }
import ./plan { Plan }
import ./protocol { Ceremony, Court }
import ./ranking { honor }
import ./summit { Summit }

// The place that a rival had yesterday, if the author gloats over it tonight.
pub fn gloat(summit: Summit, author: Court) -> Event? {
  greatest_fall(try summit.earlier_days.last(), summit.plan, author)
}

pub fn greatest_fall(yesterday: Plan, today: Plan, author: Court) -> Event? {
  dispatch = Dispatch(today, author)
  if dispatch.standing is :below(_) { return none }

  // He counted nothing of a ceremony that he missed yesterday, so he sees no fall there.
  fallen = dispatch.events.filter(event => {
    event.guest != author and event.place is not none and fall(yesterday, today, author, event) > 0
  })

  Event { ceremony, guest, .. } =
    try fallen.min_by(event => (-fall(yesterday, today, author, event), Int(event.ceremony)))
  Event { ceremony, guest, place: yesterday.place_of(ceremony, guest) }
}

// By the judge's count, how much less the guest earned at this ceremony than he did yesterday.
fn fall(yesterday: Plan, today: Plan, judge: Court, event: Event) -> Int {
  honor(yesterday, judge, event.guest, event.ceremony)
    - honor(today, judge, event.guest, event.ceremony)
}
