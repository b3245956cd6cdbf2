// The screen on which a day's ceremonies are arranged.
import widgets/tabs
import ../game
import ../prose/lore { ceremony_brief }
import ../prose/names { business, capitalized, day_name }
import ../rules/protocol { Ceremony, Court }
import ./checklist { Checklist }
import ./ledger { Ledger }
import ./stage { Stage }

pub view Afternoon() {
  var ceremony = Ceremony.gate

  <div class="desk">
    <div class="theater">
      <tabs.Tabs
        id="ceremonies"
        aria-label="Ceremonies"
        items={game.plan.day.ceremonies()}
        selected={@ceremony}
        on.select={@ceremony = value}
      >
        view label(item) { {capitalized(item.name)} }
      </tabs.Tabs>
      <tabs.Panel id="ceremonies">
        <Stage plan={game.plan} ceremony={@ceremony} on.move={game.move(@ceremony, value)}/>
      </tabs.Panel>
    </div>
    <div class="orders">
      <h1 id="heading" tabindex="-1">"{day_name(game.plan.day)}: {business(game.plan.day)}"</h1>
      <p class="brief">{ceremony_brief(@ceremony)}</p>
      if game.plan.day == :monday { <Instructions/> }
      <Checklist plan={game.plan} demands={game.summit.agenda.demands}/>
      <button class="primary" on.click={game.hold_ceremonies()}>"Hold the ceremonies"</button>
    </div>
    <div class="ledgers">
      for judge in Court.all {
        <Ledger plan={game.plan} judge={judge} on_stage={@ceremony}/>
      }
    </div>
  </div>
}

view Instructions() {
  <ul class="instructions">
    <li>
      <strong>"Drag a guest"</strong>
      " to another place, or choose him and then the place. Arrange the gate, the bows and the fire."
    </li>
    <li>
      <strong>"Each keeps his own score."</strong>
      " A place earns 0 to 4 by his court’s customs, and double by the chief one."
    </li>
    <li>
      <strong>"The peacocks"</strong>
      " can occupy one guest per ceremony. He earns nothing from it, and counts none of it."
    </li>
  </ul>
}
