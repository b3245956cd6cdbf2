import ./game
import ./screens/afternoon { Afternoon }
import ./screens/night { Night }
import ./screens/opening { Opening }

view Page() {
  <main class="dark phase-{game.summit.phase.name}">
    match game.summit.phase {
      :afternoon => <Afternoon key={game.plan.day}/>
      :night => <Night/>
      else => <Opening/>
    }
  </main>
}
