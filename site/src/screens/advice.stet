// A hint: one move toward the win that's nearest to the stage as it stands.
import widgets/dialog
import ../art/figures { Figure }
import ../prose/names { capitalized, card_count, card_name, ceremony_name, court_name }
import ../rules/cards { Step }
import ../rules/chamberlain { Counsel }
import ../rules/plan { Move }

pub view Advice(counsel: Counsel, on.accept, on.close) {
  <dialog.Dialog aria-label="The old chamberlain’s advice" on.close={on.close()}>
    <h2>"The old chamberlain looks at the stage"</h2>
    if counsel.step is some(step) {
      <p class="remark">
        "“The stage is {card_count(counsel.cards_away)} away from an afternoon that wins outright. "
        "I should make this move next.”"
      </p>
      <Suggestion step={step}/>
    } else {
      <p class="remark">"“The stage is already there, and I have nothing to offer.”"</p>
    }
    <footer>
      <button class="ghost" on.click={on.close()}>"Thank him"</button>
      if counsel.step is not none {
        <button class="primary" on.click={on.accept()}>"Arrange it so"</button>
      }
    </footer>
  </dialog.Dialog>
}

view Suggestion(step: Step) {
  Move { guest, place } = step.move

  <div class="suggestion paper">
    <Figure court={guest}/>
    <dl>
      <dt>"Guest"</dt>
      <dd>{court_name(guest)}</dd>
      <dt>"Ceremony"</dt>
      <dd>{capitalized(ceremony_name(step.ceremony))}</dd>
      <dt>"New place"</dt>
      <dd>{card_name(step.ceremony, place)}</dd>
    </dl>
  </div>
}
