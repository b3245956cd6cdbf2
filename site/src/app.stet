import ./game
import ./screens/afternoon { Afternoon }
import ./screens/opening { Opening }

view Page() {
  <main class="dark">
    if game.summit.phase == :morning { <Opening/> } else { <Afternoon key={game.plan.day}/> }
  </main>
}
