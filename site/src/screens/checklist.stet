// All that has to be true before the day's dispatches can go.
import icons { Icon }
import ../prose/answers { terms }
import ../rules/demands { Demand }
import ../rules/plan { Plan }
import ../rules/ranking { slights_nobody }

pub view Checklist(plan: Plan, demands: [Demand]) {
  <ul id="checklist" aria-label="Today’s conditions" aria-live="polite">
    <Condition is_met={slights_nobody(plan)} words="Nobody may count himself below another."/>
    for demand in demands key demand.court {
      <Condition is_met={demand.is_met(plan)} words={terms(demand)}/>
    }
  </ul>
}

view Condition(is_met: Bool, words: Str) {
  <li class={if is_met { "met" } else { "unmet" }} aria-atomic="true">
    <span class="tick">
      <Icon name={if is_met { icons.check } else { icons.x }}/>
    </span>
    <span class="sr-only">
      if is_met { "Met: " } else { "Not met: " }
    </span>
    <span class="words">{words}</span>
  </li>
}
