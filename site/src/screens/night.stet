// The dispatches, which the master of ceremonies reads before the couriers leave.
import ../game
import ../prose/events { clause }
import ../prose/letters { conclusion, news, preamble, salutation }
import ../prose/names { ambassador, business, day_name }
import ../rules/dispatch { Dispatch, left_unsaid }
import ../rules/gloat { gloat }
import ../rules/plan { Plan }
import ../rules/protocol { Court }
import ../rules/ranking { puts_everyone_first, slights_nobody }
import ../rules/summit { Summit }
import ./nameplate { Nameplate }
import ./stationery { Choices, Headline, Letter, Mailbag }

fn outcome(plan: Plan, is_agreed: Bool) -> Text {
  if not slights_nobody(plan) { return "This would mean war" }
  if not is_agreed { return "A demand has gone unmet" }
  if puts_everyone_first(plan) { "Everyone came first" } else { "Nobody came second" }
}

pub view Night() {
  day = game.plan.day
  is_agreed = game.summit.is_agreed()

  <Headline
    class="beside-buttons"
    eyebrow="{day_name(day)} night"
    title={outcome(game.plan, is_agreed)}
  >
    "You steam open the dispatches. "
    if is_agreed {
      "There is not a lie among them, and all five will agree on {business(day)}."
    } else {
      "These must never arrive. You can still call today a rehearsal."
    }
  </Headline>
  <Mailbag class="beside-buttons">
    for author in Court.all {
      <DispatchLetter summit={game.summit} author={author}/>
    }
  </Mailbag>
  <Choices class="way-on">
    <button class={if is_agreed { "ghost" } else { "primary" }} on.click={game.prepare()}>
      "Stage the day again"
    </button>
    if is_agreed {
      <button class="primary" on.click={game.send_dispatches()}>
        if day.next() is none { "Sign the treaty" } else { "Send the couriers" }
      </button>
    }
  </Choices>
}

view DispatchLetter(summit: Summit, author: Court) {
  plan = summit.plan
  dispatch = Dispatch(plan, author)
  omissions = left_unsaid(plan, author).map(clause)

  <Letter class="dispatch" court={author}>
    <Nameplate court={author} standing={dispatch.standing}/>
    <p><em>{salutation(author)}</em></p>
    <p>{preamble(author, plan.day)}</p>
    for paragraph in news(dispatch, plan.day, gloat(summit, author)) {
      <p class="news">{paragraph}</p>
    }
    <p class="conclusion"><strong>{conclusion(author, dispatch.standing)}</strong></p>
    <p class="signature">{ambassador(author)}</p>
    if summit.agenda.demands.first_where(made => made.court == author) is some(demand) {
      <p class="postscript">
        if demand.is_met(plan) {
          "P.S. Your demand was met."
        } else {
          <strong class="bad">"P.S. Your demand was not met, so I cannot sign."</strong>
        }
      </p>
    }
    if not omissions.is_empty() {
      <p class="margin">"He does not mention that {omissions.join(", or that ")}."</p>
    }
  </Letter>
}
