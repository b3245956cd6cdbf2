// Reads the English back into events, and panics at any words that it can't account for. It has its
// own phrase book, so that it shares no slip with the writer.
import ../rules/customs { custom_of }
import ../rules/dispatch { Event }
import ../rules/plan { Plan }
import ../rules/protocol { Ceremony, Court, Place }
import ../rules/ranking { honor }
import ./lore { maxim }

// What a guest is said to have done, for each place in the order of the stage.
table places_in_words(ceremony: Ceremony) -> [Str; 5] {
  :gate     => ["arrived first", "arrived early", "arrived on time", "arrived late", "arrived last"]
  :bows     => ["received a bow to the floor", "received a bow to the knee", "received a bow to the waist", "received a nod", "received one raised eyebrow"]
  :fire     => ["sat nearest the fire", "had the second chair from the fire", "sat halfway to the door", "sat where it was chilly", "sat in the draft"]
  :gifts    => ["was given an elephant", "was given a harp", "was given a clock", "was given a cheese", "was given a thimble"]
  :toasts   => ["was toasted for an hour", "was toasted for half an hour", "was toasted for ten minutes", "was toasted in one sentence", "was toasted in one word"]
  :portrait => ["was painted at the far left", "was painted just left of center", "was painted in the very center", "was painted just right of center", "was painted at the far right"]
}

table occasion_in_words(ceremony: Ceremony) -> Str {
  :gate     => "the arrivals"
  :bows     => "the bows"
  :fire     => "the fireside tea"
  :gifts    => "the gifts"
  :toasts   => "the toasts"
  :portrait => "the portrait"
}

// What a player would take a prize to mean, going by the labels on the stage.
pub table places_meant(words: Str) -> List<Text> {
  "the first arrival"     => ["First"]
  "the last arrival"      => ["Last"]
  "the deepest bow"       => ["To the floor"]
  "the slightest bow"     => ["An eyebrow"]
  "the warmest seat"      => ["By the fire"]
  "the largest gift"      => ["Elephant"]
  "the smallest gift"     => ["Thimble"]
  "the longest toast"     => ["An hour"]
  "the shortest toast"    => ["A word"]
  "the portrait’s center" => ["Center"]
  "the portrait’s edge"   => ["Far left", "Far right"]
  else                    => []
}

pub fn courts_named(words: Str) -> List<Court> {
  Court.all.filter(court => words.lower_ascii().contains(court.name))
}

fn ceremonies_named(words: Str) -> List<Ceremony> {
  Ceremony.all.filter(ceremony => words.contains(occasion_in_words(ceremony)))
}

// Whether the author could have written this truthfully, from what he saw for himself.
pub fn is_eyewitness_truth(plan: Plan, author: Court, event: Event) -> Bool {
  lineup = plan.lineup(event.ceremony)
  plan.day.holds(event.ceremony)
    and lineup.place_of(event.guest) == event.place
    and (event.guest == author or lineup.away != author)
}

// Reads "Hrimm sat nearest the fire".
pub fn read_clause(words: Str) -> Event {
  [guest] = courts_named(words) else panic("not about one guest: {words}")
  (ceremony, place) = read_place(words, guest.name)
  Event { ceremony, guest, place }
}

// Reads a clause that may be about an absence, which doesn't say what was missed.
pub fn read_clause_about(ceremony: Ceremony, words: Str) -> Event {
  name = words.strip_suffix(" was nowhere to be seen") else return read_clause(words)
  guest = Court.from_name(name.lower_ascii()) else panic("not a guest: {name}")
  Event { ceremony, guest, place: none }
}

// Reads the news in a letter, or the evidence in a history. `subject` is what it calls the author.
pub fn read_facts(words: Str, author: Court, subject: Str) -> List<Event> {
  var events = List<Event>()
  for piece in words.split('.') {
    sentence = piece.trim()
    is_moral = events.last() is some(last) and maxim(author, last.ceremony) == "{sentence}."
    if sentence.is_empty() or is_moral { continue }
    events.append(read_sentence(sentence, author, subject))
  }

  events
}

// Takes a letter's first gloat out of its news. Returns the rest, and what's said of yesterday.
pub fn cut_gloat(words: Str) -> (Text, Event?) {
  (before, some(rest)) = words.cut_text(" Only yesterday, ") else return (words, none)
  (clause, some(after)) = rest.cut('.') else panic("an unfinished gloat: {words}")
  past = read_clause(clause)

  // It has to follow up the sentence just before it.
  sentence = before.split('.').list().reversed()[1]
  (_, some(others)) = sentence.cut_text(", while ") else panic("follows nothing up: {words}")
  present = read_clause(others.cut_text(" and ").0)
  if (present.ceremony, present.guest) != (past.ceremony, past.guest) {
    panic("follows up something else: {words}")
  }

  (before + after, past)
}

fn read_sentence(sentence: Str, author: Court, subject: Str) -> List<Event> {
  if sentence.strip_suffix(", {subject} alone was shown the peacocks") is some(opening) {
    occasion = opening.strip_prefix("During ") else panic("no occasion: {sentence}")
    [ceremony] = ceremonies_named(occasion) else panic("no such ceremony: {sentence}")
    return [Event { ceremony, guest: author, place: none }]
  }

  (own, others) = sentence.cut_text(", while ")
  (ceremony, place) = read_place(own, subject)
  var events: List<Event> = [Event { ceremony, guest: author, place }]
  if others is some(clauses) {
    for words in clauses.split_text(" and ") { events.push(read_clause_about(ceremony, words)) }
  }

  events
}

fn read_place(words: Str, subject: Str) -> (Ceremony, Place) {
  for ceremony in Ceremony.all {
    for place in 0..5 {
      if words.equals_no_case_ascii("{subject} {places_in_words(ceremony)[place]}") {
        return (ceremony, place)
      }
    }
  }

  panic("no such place: {words}")
}

// Whether a reply's grounds are true of the letter that it answers, which told these events.
pub fn is_fair_reading(
  words: Str,
  told: [Event],
  held: Plan,
  author: Court,
  ceremony: Ceremony,
) -> Bool {
  if ceremonies_named(words) != [ceremony] { return false }
  news = told.filter(event => event.ceremony == ceremony)
  own = news.first_where(event => event.guest == author)
  if courts_named(words) is [rival] {
    his = news.first_where(event => event.guest == rival) else return false
    if rival == author { return false }
    if words.contains(" missed ") { return his.place is none }
    return words.contains(" did poorly ")
      and his.place is not none
      and honor(held, author, rival, ceremony) < honor(held, author, author, ceremony)
  }

  if words.contains("peacocks") { return own is some(event) and event.place is none }
  if words.contains("Now comes") { return Int(ceremony) == held.day.ceremony_count }
  if words.contains("silent") { return held.day.holds(ceremony) and news.is_empty() }
  words.contains("room for improvement") and own is some(event) and not is_best(author, event)
}

fn is_best(author: Court, event: Event) -> Bool {
  custom = custom_of(author, event.ceremony) else return false
  event.place is some(place) and custom.marks(place) == 4
}
