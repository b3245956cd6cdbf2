// The screen on which a day's ceremonies are arranged.
import widgets/tabs
import ../game
import ../prose/names { business, capitalized, day_name }
import ../rules/protocol { Ceremony, Court }
import ./ledger { Ledger }
import ./stage { Stage }

pub view Afternoon() {
  var ceremony = Ceremony.gate

  <div class="desk">
    <div class="theater">
      <tabs.Tabs
        id="ceremonies"
        aria-label="Ceremonies"
        items={game.plan.day.ceremonies()}
        selected={@ceremony}
        on.select={@ceremony = value}
      >
        view label(item) { {capitalized(item.name)} }
      </tabs.Tabs>
      <tabs.Panel id="ceremonies">
        <Stage plan={game.plan} ceremony={@ceremony} on.move={game.move(@ceremony, value)}/>
      </tabs.Panel>
    </div>
    <div class="orders">
      <h1 id="heading" tabindex="-1">"{day_name(game.plan.day)}: {business(game.plan.day)}"</h1>
      <button class="primary" on.click={game.hold_ceremonies()}>"Hold the ceremonies"</button>
    </div>
    <div class="ledgers">
      for judge in Court.all {
        <Ledger plan={game.plan} judge={judge} on_stage={@ceremony}/>
      }
    </div>
  </div>
}
