// What an ambassador writes home. He chooses from what he witnessed, and invents nothing. If he has
// neither a boast nor a grievance, he tells of his finest hour.
import ./customs { custom_of, full_marks }
import ./plan { Plan }
import ./protocol { Ceremony, Court, Place }
import ./ranking { Standing, honor, standing }

// A guest had this place at a ceremony, or was with the peacocks if the place is none.
pub data Event { ceremony: Ceremony, guest: Court, place: Place? }

// What happened to this guest at this ceremony.
pub fn event_of(plan: Plan, ceremony: Ceremony, guest: Court) -> Event {
  Event { ceremony, guest, place: plan.place_of(ceremony, guest) }
}

pub type Dispatch {
  pub readonly author: Court,
  pub readonly events: List<Event>,
  pub readonly standing: Standing,
}
  // He always tells something of himself, which is what letters and histories hang their facts on.
  claim any event in @events { event.guest == @author }

spec fn happened(plan: Plan, event: Event) -> Bool {
  plan.day.holds(event.ceremony)
    and plan.lineup(event.ceremony).place_of(event.guest) == event.place
}

pub fn Dispatch.new(plan: Plan, author: Court) -> Dispatch {
  claim every event in result.events { happened(plan, event) }
  claim every event in result.events {
    event.guest == author or plan.attends(event.ceremony, author)
  }

  claim result.author == author and result.standing == standing(plan, author)

  // A contented author names another guest's place only to show it up, and his court counts on that
  // when it says that the guest did poorly.
  claim every event in result.events {
    if result.standing is not :below(_) and event.guest != author and event.place is not none {
      honor(plan, author, event.guest, event.ceremony) < honor(plan, author, author, event.ceremony)
    }
  }

  own_standing = standing(plan, author)
  var events = witnessed(plan, author).filter(event => match own_standing {
    :below(rival) => is_grievance(plan, author, rival, event)
    else => is_boast(plan, author, event)
  })

  if events.is_empty() { events.push(finest_hour(plan, author)) }
  Dispatch { author, events, standing: own_standing }
}

// The author's own place at the ceremony that earned him most, for when he has nothing else to
// tell.
fn finest_hour(plan: Plan, author: Court) -> Event {
  claim result.guest == author and happened(plan, result)

  // A tie goes to the earlier ceremony.
  claim every other: Ceremony {
    most = honor(plan, author, author, result.ceremony)
    worth = honor(plan, author, author, other)
    most > worth or (most == worth and Int(result.ceremony) <= Int(other))
  }

  ceremony = Ceremony.all.min_by(at => (-honor(plan, author, author, at), Int(at)))
    else panic("there are six ceremonies")
  event_of(plan, ceremony, author)
}

pub fn Dispatch.about(self, ceremony: Ceremony) -> List<Event> {
  @events.filter(event => event.ceremony == ceremony)
}

// By the author's count, the guest did better than he did at this ceremony, and as well as anyone.
spec fn is_sore_point(plan: Plan, author: Court, guest: Court, ceremony: Ceremony) -> Bool {
  worth = honor(plan, author, guest, ceremony)
  worth > honor(plan, author, author, ceremony)
    and every other: Court { honor(plan, author, other, ceremony) <= worth }
}

// For each ceremony in which someone did better than the author, the best that anyone did, unless
// the dispatch owns up to it.
pub fn left_unsaid(plan: Plan, author: Court) -> List<Event> {
  claim every event in result {
    happened(plan, event)
      and plan.attends(event.ceremony, author)
      and is_sore_point(plan, author, event.guest, event.ceremony)
  }

  // Each sore point is either told or listed here, and never both.
  claim every ceremony: Ceremony {
    every guest: Court {
      event = Event { ceremony, guest, place: plan.place_of(ceremony, guest) }
      if is_sore_point(plan, author, guest, ceremony) {
        result.has(event) != Dispatch(plan, author).events.has(event)
      }
    }
  }

  told = Dispatch(plan, author).events
  witnessed(plan, author).filter(event => {
    worth = honor(plan, author, event.guest, event.ceremony)
    worth > honor(plan, author, author, event.ceremony)
      and is_unbeaten(plan, author, event.guest, event.ceremony)
      and not told.has(event)
  })
}

// He knows all about the ceremonies that he attended. Of the others, he only knows that he was
// with the peacocks.
fn witnessed(plan: Plan, author: Court) -> List<Event> {
  claim every event in result {
    happened(plan, event) and (event.guest == author or plan.attends(event.ceremony, author))
  }

  claim every ceremony: Ceremony {
    every guest: Court {
      if plan.attends(ceremony, author) {
        result.has(Event { ceremony, guest, place: plan.place_of(ceremony, guest) })
      }
    }
  }

  var events = List<Event>()
  for ceremony in Ceremony.all {
    if not plan.day.holds(ceremony) { continue }
    for guest in Court.all {
      if guest == author or plan.attends(ceremony, author) {
        events.push(event_of(plan, ceremony, guest))
      }
    }
  }

  events
}

// A slighted ambassador sets his own place beside his rival's, wherever the rival did better.
fn is_grievance(plan: Plan, author: Court, rival: Court, event: Event) -> Bool {
  (event.guest == author or event.guest == rival)
    and honor(plan, author, rival, event.ceremony) > honor(plan, author, author, event.ceremony)
}

// A contented one tells of the ceremonies that went well for him: his own place, who fared worst,
// and who was missing. He takes a visit to the peacocks for a compliment.
fn is_boast(plan: Plan, author: Court, event: Event) -> Bool {
  own_place = plan.place_of(event.ceremony, author) else return true
  custom = custom_of(author, event.ceremony) else return false
  went_well =
    custom.marks(own_place) >= full_marks - 1 or is_unbeaten(plan, author, author, event.ceremony)
  went_well
    and (event.guest == author
      or event.place is none
      or worst_placed(plan, author, event.ceremony) == event.guest)
}

fn is_unbeaten(plan: Plan, judge: Court, guest: Court, ceremony: Ceremony) -> Bool {
  Court.all.all(other => honor(plan, judge, other, ceremony) <= honor(plan, judge, guest, ceremony))
}

fn worst_placed(plan: Plan, judge: Court, ceremony: Ceremony) -> Court? {
  present = Court.all.filter(guest => plan.attends(ceremony, guest))
  present.min_by(guest => honor(plan, judge, guest, ceremony))
}
