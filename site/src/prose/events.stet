// Events, put into words. Letters and histories state facts only by way of this file.
import ../rules/dispatch { Dispatch, Event }
import ../rules/protocol { Ceremony }
import ./names { ceremony_name, court_name }

// Tells what the dispatch has to say about one ceremony, if anything. `subject` names its author.
pub fn sentence_about(dispatch: Dispatch, ceremony: Ceremony, subject: Str) -> Text? {
  events = dispatch.about(ceremony)
  own = try events.first_where(event => event.guest == dispatch.author)
  if own.place is none {
    return "During {ceremony_name(ceremony)}, {subject} alone was shown the peacocks."
  }

  others = events
    .filter(event => event.guest != dispatch.author)
    .sorted_by(event => event.place is none)
    .map(clause)
  contrast = if others.is_empty() { "" } else { ", while {others.join(" and ")}" }
  "{subject} {deed(own)}{contrast}."
}

pub fn clause(event: Event) -> Text { "{court_name(event.guest)} {deed(event)}" }

fn deed(event: Event) -> Text {
  place = event.place else return "was nowhere to be seen"
  deeds(event.ceremony)[place]
}

// Each has to stay true when another place stands empty, so none is like "arrived second".
table deeds(ceremony: Ceremony) -> [Str; 5] {
  :gate     => ["arrived first", "arrived early", "arrived on time", "arrived late", "arrived last"]
  :bows     => ["received a bow to the floor", "received a bow to the knee", "received a bow to the waist", "received a nod", "received one raised eyebrow"]
  :fire     => ["sat nearest the fire", "had the second chair from the fire", "sat halfway to the door", "sat where it was chilly", "sat in the draft"]
  :gifts    => ["was given an elephant", "was given a harp", "was given a clock", "was given a cheese", "was given a thimble"]
  :toasts   => ["was toasted for an hour", "was toasted for half an hour", "was toasted for ten minutes", "was toasted in one sentence", "was toasted in one word"]
  :portrait => ["was painted at the far left", "was painted just left of center", "was painted in the very center", "was painted just right of center", "was painted at the far right"]
}
