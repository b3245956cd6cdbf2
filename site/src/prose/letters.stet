// A dispatch in its author's voice. What's added to its events here is only opinion.
import ../rules/dispatch { Dispatch, Event }
import ../rules/protocol { Court, Day }
import ../rules/ranking { Standing }
import ./events { clause, sentence_about }
import ./lore { with_moral }
import ./names { court_name }

// The letter's paragraphs of news. He draws a moral from the last place that he mentions. `gloat`
// is the place that a rival had yesterday.
pub fn news(dispatch: Dispatch, day: Day, gloat: Event? = none) -> List<Text> {
  last_told = dispatch.events.last_where(event => event.place is not none)?.ceremony
  day.ceremonies().filter_map(ceremony => {
    var facts = try sentence_about(dispatch, ceremony, "I")
    if gloat is some(past) and past.ceremony == ceremony {
      facts.add(" Only yesterday, {clause(past)}.")
    }

    if ceremony == last_told { with_moral(facts, dispatch.author, ceremony) } else { facts }
  })
}

pub table salutation(author: Court) -> Str {
  :aubrenne => "Most Radiant Majesty,"
  :lull     => "Senators, at your leisure,"
  :hrimm    => "My Queen,"
  :karsk    => "To the General Staff."
  :oum      => "Mother Inferior,"
}

pub table preamble(author: Court, day: Day) -> Str {
  :aubrenne | :monday    => "I pass over the truce, and come to matters of substance."
  :aubrenne | :tuesday   => "The prisoners will be anxious to hear how I was received."
  :aubrenne | :wednesday => "A border is merely where Aubrenne pauses."
  :aubrenne | :thursday  => "Pray have this letter framed before you read it."
  :lull     | :monday    => "I had meant to write next month, but here we are."
  :lull     | :tuesday   => "Two letters in two days! I fear for my health."
  :lull     | :wednesday => "The borders have waited this long, and can wait a page more."
  :lull     | :thursday  => "Peace, after only thirty years. It all feels rather sudden."
  :hrimm    | :monday    => "Thaw this before you unfold it."
  :hrimm    | :tuesday   => "I doubt our prisoners want to come home. Southern dungeons are so mild."
  :hrimm    | :wednesday => "Any border will do, if it is farther south."
  :hrimm    | :thursday  => "Burn this when you have read it. It is not secret, but it is dry."
  :karsk    | :monday    => "Truce: regrettable. Report follows."
  :karsk    | :tuesday   => "Second day without a battle. Morale holding."
  :karsk    | :wednesday => "Borders: have never seen the need. Report follows."
  :karsk    | :thursday  => "Peace threatens. Request instructions on what it is for."
  :oum      | :monday    => "Forgive this paper, which is far too good for me."
  :oum      | :tuesday   => "How I envy the prisoners their straw."
  :oum      | :wednesday => "We want no land, of course, beyond the four provinces."
  :oum      | :thursday  => "I shall say nothing of myself, as follows."
}

pub table conclusion(author: Court, standing: Standing) -> Text {
  :aubrenne | :first             => "In short, I was the most important person there. One pities the others."
  :lull     | :first             => "I was the most important person there, and it has quite worn me out."
  :hrimm    | :first             => "I was the most important person there. Tell the dogs."
  :karsk    | :first             => "Assessment: I was the most important person there. No losses."
  :oum      | :first             => "It pains me to report that I was the most important person there."
  :aubrenne | :level_with(rival) => "Nobody was put above me, though {court_name(rival)} had the impudence to equal me."
  :lull     | :level_with(rival) => "I came out level with {court_name(rival)}, and lack the energy to mind."
  :hrimm    | :level_with(rival) => "{court_name(rival)} and I came out even. Nobody did better, so let it lie."
  :karsk    | :level_with(rival) => "Assessment: stalemate with {court_name(rival)}. No ground lost."
  :oum      | :level_with(rival) => "I share the first place with {court_name(rival)}, and am trying to be glad."
  :aubrenne | :below(rival)      => "I have been ranked beneath {court_name(rival)}. I shall not sign. I shall lie down."
  :lull     | :below(rival)      => "{court_name(rival)} was put above me. I refuse to sign, and almost at once."
  :hrimm    | :below(rival)      => "They put {court_name(rival)} above me. I will not sign. Send the sled."
  :karsk    | :below(rival)      => "Assessment: outflanked by {court_name(rival)}. Will not sign. Ready the horses."
  :oum      | :below(rival)      => "{court_name(rival)} was put above me. I forgive everyone, and will sign nothing."
}
