import ../rules/plan { Move, Plan }
import ../rules/agenda { Agenda }
import ../rules/protocol { Court, Day }
import ./letters { news }
import ./names { place_name }

test "all that a letter says of anyone is true, and was seen by its author" (
  day: Day,
  moves: List<(Ceremony, Move)>,
  author: Court,
) {
  var plan = Agenda(day).solution
  for (ceremony, move) in moves { plan.apply(ceremony, move) }
  letter = news(Dispatch(plan, author), day).join(" ")
  for ceremony in Ceremony.all {
    was_with_peacocks = day.holds(ceremony) and plan.lineup(ceremony).away == author
    expect was_with_peacocks or not letter.contains("During {ceremony_name(ceremony)}")
    for guest in Court.all {
      subject = if guest == author { "I" } else { court_name(guest) }
      for place in 0..5 {
        if letter.contains("{subject} {deeds(ceremony)[place]}") {
          expect plan.place_of(ceremony, guest) == place and plan.attends(ceremony, author)
        }
      }
    }
  }
}

test "a letter and the stage mean the same thing by each place" {
  ceremony = Ceremony.all[each(0..6)]
  place = each(0..5)
  label = place_name(ceremony, place).lower_ascii()
  keyword: Text = match label {
    "warm" => "second chair"
    "mild" => "halfway"
    "left" | "right" => "just {label}"
    "an eyebrow" | "by the fire" | "a sentence" | "a word" => label.cut_last(' ').1 else ""
    else => label
  }

  expect deeds(ceremony)[place].contains(keyword)
}

test "nobody is said to arrive second when the first place stood empty" {
  var plan = Agenda(:monday).solution
  plan.apply(:gate, Move { guest: :karsk, place: none })
  expect sentence_about(Dispatch(plan, :lull), :gate, "I")
    == "I arrived last, while Hrimm arrived early and Karsk was nowhere to be seen."
}
