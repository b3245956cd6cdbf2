// The courts' replies to yesterday's dispatches.
import ../game
import ../prose/answers { acknowledgment, grounds, sovereign, terms }
import ../prose/lore { ceremony_brief }
import ../prose/names { card_count, ceremony_name, court_name, day_name }
import ../rules/plan { Plan }
import ../rules/protocol { Court }
import ./stationery { Choices, Headline, Letter, Mailbag }

pub view Morning(yesterday: Plan) {
  today = game.plan.day
  demands = game.summit.agenda.demands

  <Headline
    eyebrow="{day_name(today)} morning"
    title="The replies bring {demands.size.with_noun("fresh demand", "fresh demands")}"
  >
    for ceremony in today.ceremonies() {
      if not yesterday.day.holds(ceremony) {
        "Today it must all be done again, with {ceremony_name(ceremony)} as well. {ceremony_brief(ceremony)}"
      }
    }
    if game.summit.budget() is some(budget) {
      <strong id="allowance">" The Duchess will pay for {card_count(budget.allowance())}."</strong>
    }
  </Headline>
  <Mailbag>
    for court in Court.all {
      <Letter court={court}>
        <h2>"From {court_name(court)}"</h2>
        <p>{acknowledgment(court, yesterday.day)}</p>
        if demands.first_where(made => made.court == court) is some(demand) {
          <p>{grounds(demand, yesterday)}</p>
          <p class="terms">{terms(demand)}</p>
        } else {
          <p>"No instructions for today."</p>
        }
        <p class="signature">{sovereign(court)}</p>
      </Letter>
    }
  </Mailbag>
  <Choices>
    <button class="primary" on.click={game.prepare()}>"Prepare the afternoon"</button>
  </Choices>
}
