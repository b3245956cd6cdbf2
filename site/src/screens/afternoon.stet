// The screen on which a day's ceremonies are arranged.
import icons { Icon }
import widgets/tabs
import ../art/scenery { stage_height, stage_width }
import ../game
import ../prose/lore { ceremony_brief }
import ../prose/names { business, day_name }
import ../rules/protocol { Court }
import ./advice { Advice }
import ./ceremony_tabs { CeremonyTabs }
import ./checklist { Checklist }
import ./ledger { Ledger }
import ./purse { Purse }
import ./sight { bring_into_sight }
import ./stage { Stage }

// How high the stage is for its width, which the layout needs to know.
const stage_shape = F64(stage_height) / F64(stage_width)

pub view Afternoon() {
  budget = game.summit.budget()

  <div class="desk" class.frugal={budget is not none} style.--stage-shape={stage_shape}>
    <div id="theater" class="theater">
      <CeremonyTabs
        plan={game.plan}
        demands={game.summit.agenda.demands}
        morning={budget?.morning}
        selected={game.on_stage}
        on.select={game.show(value)}
      />
      <tabs.Panel id="ceremonies">
        <Stage
          plan={game.plan}
          morning={budget?.morning}
          ceremony={game.on_stage}
          on.move={game.move(value)}
        />
      </tabs.Panel>
      if budget is some(today) {
        <Purse budget={today} plan={game.plan} on.put_back={game.put_cards_back()}/>
      }
    </div>
    <div class="orders">
      <h1 id="heading" tabindex="-1">"{day_name(game.plan.day)}: {business(game.plan.day)}"</h1>
      <p class="brief">{ceremony_brief(game.on_stage)}</p>
      if game.plan.day == :monday { <Instructions/> }
      <Checklist plan={game.plan} demands={game.summit.agenda.demands} budget={budget}/>
      <Controls/>
    </div>
    <div class="ledgers">
      for judge in Court.all {
        <Ledger plan={game.plan} judge={judge} on_stage={game.on_stage}/>
      }
    </div>
  </div>
}

action arrange_it_so() {
  restart if running

  step = game.advice?.step else return
  game.take_advice()
  await next_draw()
  bring_into_sight(step.move)
}

view Controls() {
  budget = game.summit.budget()

  <div class="controls">
    <button class="ghost" disabled={not game.can_undo} on.click={game.take_back()}>
      <Icon name={icons.undo_2}/>"Undo"
    </button>
    <button
      id="ask"
      class="ghost"
      aria-describedby={if budget is none { none } else { "caution" }}
      on.click={game.ask_chamberlain()}
    >
      <Icon name={icons.bell}/>"Ask the old chamberlain"
    </button>
    if budget is some(today) {
      <p id="caution">
        if today.was_chamberlain_asked {
          "The Duchess’s account says that you asked him today."
        } else {
          "Even opening his advice goes in the Duchess’s account."
        }
      </p>
    }
    <button
      class="primary"
      disabled={not game.summit.is_affordable()}
      on.click={game.hold_ceremonies()}
    >
      "Hold the ceremonies"
    </button>
  </div>
  if game.advice is some(counsel) {
    <Advice counsel={counsel} on.accept={arrange_it_so()} on.close={game.dismiss_chamberlain()}/>
  }
}

view Instructions() {
  <ul class="instructions">
    <li>
      <strong>"Drag a guest"</strong>
      " to another place, or choose him and then the place. Arrange the gate, the bows and the fire."
    </li>
    <li>
      <strong>"Each keeps his own score."</strong>
      " A place earns 0 to 4 by his court’s customs, and double by the chief one."
    </li>
    <li>
      <strong>"The peacocks"</strong>
      " can occupy one guest per ceremony. His place stays empty, and he counts none of it."
    </li>
    if game.summit.budget() is not none {
      <li>
        <strong>"A card counts as rewritten"</strong>
        " only while it differs from this morning’s, so experiments are free."
      </li>
    }
  </ul>
}
