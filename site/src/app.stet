import widgets/dialog
import ./game
import ./screens/afternoon { Afternoon }
import ./screens/ending { Ending }
import ./screens/masthead { Masthead }
import ./screens/morning { Morning }
import ./screens/night { Night }
import ./screens/opening { Opening }

view Page() {
  <main class="dark phase-{game.summit.phase.name}">
    if game.summit.phase != :morning or game.plan.day != :monday { <Masthead/> }
    match game.summit.phase {
      :morning if game.summit.earlier_days.last() is some(yesterday) => <Morning
        yesterday={yesterday}
      />
      :morning => <Opening/>
      :afternoon => <Afternoon key={game.plan.day}/>
      :night => <Night/>
      :signed => <Ending summit={game.summit}/>
    }
    <dialog.ConfirmDialog/>
  </main>
}
