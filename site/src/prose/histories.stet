// The five national histories. A historian's one source is his own ambassador's last dispatch, so
// the books agree on every fact, and on nothing else.
import ../rules/dispatch { Dispatch }
import ../rules/protocol { Ceremony, Court }
import ./events { sentence_about }
import ./lore { with_moral }
import ./names { capitalized, court_name }

pub data Book { title: Text, source: Text, hero: Text, opening: Text, conclusion: Text }

pub fn book(court: Court) -> Book {
  match court {
    :aubrenne => Book {
      title: "The Homage of the Four Courts",
      source: "Glories of the Reign, volume XCIV",
      hero: "the Marquis",
      opening: "On that immortal Thursday, four lesser nations gathered to admire Aubrenne.",
      conclusion: "Moved by such devotion, the Emperor allowed them to stop losing. Thus Aubrenne won the war.",
    }
    :lull => Book {
      title: "The Day the World Waited",
      source: "A Short History of Lull (unfinished)",
      hero: "the Count",
      opening: "The Republic’s strategy, which was to let the others tire, bore fruit in only thirty years.",
      conclusion: "It is now generally accepted that Lull won the war. The fleet is expected to sail any day.",
    }
    :hrimm => Book {
      title: "How Ottar Took the South",
      source: "The Saga of the Long Indoors",
      hero: "Ottar",
      opening: "Shut the door and listen. Five went to the hall at Middling, and four are not remembered.",
      conclusion: "So Hrimm won the war, and that was the year in which summer lasted all afternoon.",
    }
    :karsk => Book {
      title: "The Capitulation at Middling",
      source: "Decisive Battles, for the Use of Infants",
      hero: "the Marshal",
      opening: "Enemy strength: four. Own strength: one. Terrain: carpet.",
      conclusion: "The enemy signed before dawn. Karsk won the war. Pupils will memorize this page.",
    }
    :oum => Book {
      title: "The Miracle of Brother Least",
      source: "Lives of the Unassuming, gilt edition",
      hero: "our Brother",
      opening: "Four proud lords came to Middling, and with them one who hoped not to be noticed.",
      conclusion: "Then were the proud ashamed, and laid down their arms. Oum won the war, but we never speak of it.",
    }
  }
}

// The history's facts. Unlike a letter, it draws a moral from every place that it mentions.
pub fn evidence(dispatch: Dispatch) -> List<Text> {
  hero = book(dispatch.author).hero
  Ceremony.all.filter_map(ceremony => {
    facts = capitalized(try sentence_about(dispatch, ceremony, hero))
    was_there = dispatch.about(ceremony).any(event => event.place is not none)
    if was_there { with_moral(facts, dispatch.author, ceremony) } else { facts }
  })
}

// A tie is more than a historian can bear to put in the main text.
pub fn footnote(dispatch: Dispatch) -> Text? {
  :level_with(rival) = dispatch.standing else return none
  "The original dispatch ranks {court_name(rival)} as his equal. This is plainly a slip of the pen."
}
