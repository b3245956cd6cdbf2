import ../rules/gloat { greatest_fall }
import ../rules/samples { agreeable_afternoon, careless_afternoon }
import ./reader { courts_named, cut_gloat, is_eyewitness_truth, read_facts }

test "a letter tells its dispatch's events and no others, absences included" (day: Day, seed: Int) {
  for plan in [careless_afternoon(day, seed), agreeable_afternoon(day, seed)] {
    for author in Court.all {
      dispatch = Dispatch(plan, author)
      told = read_facts(news(dispatch, day).join(" "), author, "I")
      expect not told.is_empty() and told.all(event => is_eyewitness_truth(plan, author, event))
      expect told.size == dispatch.events.size and dispatch.events.all(event => told.has(event))
    }
  }
}

test "a gloat is true of yesterday, and changes no other word of the news" (
  seed: Int,
  other_seed: Int,
) {
  night = each(0..3)
  yesterday = agreeable_afternoon(Day.all[night], seed)
  today = agreeable_afternoon(Day.all[night + 1], other_seed)
  for author in Court.all {
    (dispatch, gloat) = (Dispatch(today, author), greatest_fall(yesterday, today, author))
    (rest, past) = cut_gloat(news(dispatch, today.day, gloat).join("\n"))
    expect rest == news(dispatch, today.day).join("\n") and not rest.contains("yesterday")
    expect past == gloat
    if past is some(event) { expect is_eyewitness_truth(yesterday, author, event) }
  }
}

fn says_any(words: Str, phrases: [Str]) -> Bool { phrases.any(phrase => words.contains(phrase)) }

test "a conclusion boasts only if he's first alone, and refuses only if he's below" {
  author = Court.all[each(0..5)]
  for rival in Court.all.filter(guest => guest != author) {
    for standing in [Standing.first, :level_with(rival), :below(rival)] {
      words = conclusion(author, standing)
      name = court_name(rival)
      boasts = words.contains("most important")
      ties = says_any(words, ["equal me", "level with", "came out even", "stalemate", "I share"])
      yields = says_any(words, [
        "beneath {name}",
        "{name} was put above",
        "{name} above",
        "outflanked by {name}",
      ])
      refuses = says_any(words, ["not sign", "refuse to sign", "sign nothing"])
      expect boasts == (standing == :first)
      expect boasts == words.contains("I was the most important person there")
      expect ties == (standing is :level_with(_))
      expect yields == (standing is :below(_)) and refuses == yields
      expect courts_named(words) == if boasts { [] } else { [rival] }
    }
  }
}

test "a letter's opening, which is the same however the day went, makes no boast" {
  author = Court.all[each(0..5)]
  for day in Day.all {
    expect not "{salutation(author)} {preamble(author, day)}".contains("most important")
  }
}
