// The bar along the top, with the days of the summit.
import widgets/dialog
import ../game
import ../prose/names { day_name }
import ../rules/protocol { Day }

action start_over() {
  skip if running

  if await dialog.confirm(
    "Begin a new summit?",
    detail: "This one will be forgotten.",
    accept: "Begin again",
  ) {
    game.start_over()
  }
}

pub view Masthead() {
  <header>
    <p>"Everyone Came First"</p>
    <ol aria-label="The days of the summit">
      for day in Day.all {
        <li class="eyebrow" aria-current={day == game.plan.day}>{day_name(day)}</li>
      }
    </ol>
    <button class="ghost small" on.click={start_over()}>"Start over"</button>
  </header>
}
