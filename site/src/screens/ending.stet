// The treaty, and what five historians made of the afternoon on which it was signed.
import ../art/figures { Figure }
import ../art/treaty { Treaty }
import ../prose/events { clause }
import ../prose/histories { book, evidence, footnote }
import ../prose/names { capitalized, ceremony_name, court_name, realm }
import ../rules/dispatch { Dispatch, event_of }
import ../rules/plan { Plan }
import ../rules/protocol { Ceremony, Court }
import ../rules/ranking { puts_everyone_first, ranking, tally }
import ../rules/summit { Summit }
import ./account { Account }
import ./stationery { Headline }

pub view Ending(summit: Summit) {
  triumphs = (summit.earlier_days + [summit.plan]).count(puts_everyone_first)

  <Headline eyebrow="A hundred years later" title="The Peace of Middling still holds">
    "The treaty was signed, and everyone came first on {triumphs} of your 4 afternoons. "
    "Every schoolchild knows what happened on the last."
  </Headline>
  <div class="shelf">
    <div class="exhibit">
      <Treaty/>
      <p class="lede"><em>"It is kept turning, so that no name is at the top."</em></p>
    </div>
    for court in Court.all { <History plan={summit.plan} court={court}/> }
    <Daybook plan={summit.plan}/>
    if summit.budget() is not none { <Account summit={summit}/> }
    <button class="primary" on.click={Window.print()}>"Print the histories"</button>
  </div>
}

view History(plan: Plan, court: Court) {
  dispatch = Dispatch(plan, court)
  volume = book(court)

  <article id="history-{court.name}" class="paper book {court.name}">
    <Plate plan={plan} court={court}/>
    <div class="page">
      <p class="source">"{realm(court)} of {court_name(court)} · " <cite>{volume.source}</cite></p>
      <h2>{volume.title}</h2>
      <p class="opening">{volume.opening}</p>
      <p class="evidence">{evidence(dispatch).join(" ")}</p>
      <p><strong>{volume.conclusion}</strong></p>
      if footnote(dispatch) is some(note) { <p class="footnote">{note}</p> }
    </div>
  </article>
}

// The engraver sizes each guest by his own court's count, and puts the greatest in the middle.
view Plate(plan: Plan, court: Court) {
  ranked = ranking(plan, court)

  <figure>
    <div class="plate">
      for rank in [3, 1, 0, 2, 4] {
        <div style.flex-grow={stature(plan, court, ranked[rank])}>
          <Figure court={ranked[rank]}/>
        </div>
      }
    </div>
    <figcaption>
      "The signatories, in order of greatness: "
      for rank, guest in ranked key rank {
        if rank > 0 { ", " }
        <span class="signatory">"{court_name(guest)} {tally(plan, court, guest)}"</span>
      }
      "."
    </figcaption>
  </figure>
}

// Even a guest who earned nothing is large enough to see.
fn stature(plan: Plan, judge: Court, guest: Court) -> Int {
  max(4, 16 - (tally(plan, judge, judge) - tally(plan, judge, guest)) * 3 / 2)
}

view Daybook(plan: Plan) {
  <article id="daybook" class="paper page">
    <p class="source">"From the daybook of the master of ceremonies, never published"</p>
    <h2>"What Happened"</h2>
    for ceremony in Ceremony.all {
      <p class="entry">
        <strong>"{capitalized(ceremony_name(ceremony))}."</strong> " {minutes(plan, ceremony)}."
      </p>
    }
    <p>
      <em>
        "None of the five histories mentions you. There is no higher praise in the profession."
      </em>
    </p>
  </article>
}

fn minutes(plan: Plan, ceremony: Ceremony) -> Text {
  guests = Court.all.sorted_by(guest => plan.lineup(ceremony).place_kept_for(guest))
  guests.map(guest => clause(event_of(plan, ceremony, guest))).join("; ")
}
