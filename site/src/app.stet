import widgets/dialog
import ./game
import ./rules/budget { draw_monday }
import ./rules/summit { Summit }
import ./screens/afternoon { Afternoon }
import ./screens/ending { Ending }
import ./screens/masthead { Masthead }
import ./screens/morning { Morning }
import ./screens/night { Night }
import ./screens/opening { Opening }

// A summit is only forgotten once the player has said yes.
claim before game.start_over() { dialog.confirm returned true }

// Nothing is saved without a look at whether another tab has moved on.
claim never uses Storage.set except [game.play]

// The courts' whims are drawn afresh each night.
claim before Summit.send_dispatches(_, seed) { Random.below returned seed }

// So are a frugal Monday's cards.
claim before draw_monday(seed) { Random.below returned seed }

view Page() {
  <main class="dark phase-{game.summit.phase.name}">
    if game.summit.phase != :morning or game.plan.day != :monday { <Masthead/> }
    match game.summit.phase {
      :morning if game.summit.earlier_days.last() is some(yesterday) => <Morning
        yesterday={yesterday}
      />
      :morning => <Opening/>
      :afternoon => <Afternoon key={game.plan.day}/>
      :night => <Night/>
      :signed => <Ending summit={game.summit}/>
    }
    <dialog.ConfirmDialog/>
  </main>
}
