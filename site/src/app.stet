import ./game
import ./screens/afternoon { Afternoon }
import ./screens/ending { Ending }
import ./screens/morning { Morning }
import ./screens/night { Night }
import ./screens/opening { Opening }

view Page() {
  <main class="dark phase-{game.summit.phase.name}">
    match game.summit.phase {
      :morning if game.summit.earlier_days.last() is some(yesterday) => <Morning
        yesterday={yesterday}
      />
      :morning => <Opening/>
      :afternoon => <Afternoon key={game.plan.day}/>
      :night => <Night/>
      :signed => <Ending summit={game.summit}/>
    }
  </main>
}
