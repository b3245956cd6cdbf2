// A hint, which is one ceremony from the plan that the day's agenda holds as its solution.
import widgets/dialog
import ../art/figures { Figure }
import ../prose/names { ceremony_name, court_name, place_name }
import ../rules/plan { Lineup }
import ../rules/protocol { Ceremony, Court }

pub view Advice(ceremony: Ceremony, lineup: Lineup, on.accept, on.close) {
  <dialog.Dialog aria-label="The old chamberlain’s advice" on.close={on.close()}>
    <h2>"The old chamberlain on {ceremony_name(ceremony)}"</h2>
    <p>
      "“There are other ways. But follow me in every one of today’s ceremonies, and they will all come first.”"
    </p>
    <ol>
      for guest in Court.all.sorted_by(
        guest => (guest == lineup.away, lineup.place_kept_for(guest))
      ) {
        <li>
          <Figure court={guest}/>
          <strong>{court_name(guest)}</strong>
          <span>
            if lineup.place_of(guest) is some(place) {
              {place_name(ceremony, place)}
            } else {
              "Peacocks"
            }
          </span>
        </li>
      }
    </ol>
    <footer>
      <button class="ghost" on.click={on.close()}>"Thank him"</button>
      <button class="primary" on.click={on.accept()}>"Arrange it so"</button>
    </footer>
  </dialog.Dialog>
}
