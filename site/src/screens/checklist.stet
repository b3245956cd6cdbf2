// All that has to be true before the day's dispatches can go.
import icons { Icon }
import ../prose/answers { terms }
import ../prose/names { card_count }
import ../rules/budget { Budget }
import ../rules/demands { Demand }
import ../rules/plan { Plan }
import ../rules/ranking { puts_everyone_first, slights_nobody }

pub view Checklist(plan: Plan, demands: [Demand], budget: Budget?) {
  <ul id="checklist" aria-label="Today’s conditions" aria-live="polite">
    <Condition is_met={slights_nobody(plan)} words="Nobody may count himself below another."/>
    for demand in demands key demand.court {
      <Condition is_met={demand.is_met(plan)} words={terms(demand)}/>
    }
    if budget is some(today) {
      <Condition is_met={today.covers(plan)} words={thrift(today, plan)}/>
    }
    <Condition
      is_met={puts_everyone_first(plan)}
      words="For glory alone: all five first, with no ties."
      is_optional
    />
  </ul>
}

fn thrift(budget: Budget, plan: Plan) -> Text {
  allowance = budget.allowance()
  if budget.covers(plan) { return "At most {card_count(allowance)} may be rewritten." }
  "You are {card_count(budget.spent_on(plan) - allowance)} over the allowance of {allowance}."
}

view Condition(is_met: Bool, words: Str, is_optional: Bool = false) {
  <li
    class={if is_met { "met" } else if is_optional { "optional" } else { "unmet" }}
    aria-atomic="true"
  >
    <span class="tick">
      <Icon name={if is_optional { icons.star } else if is_met { icons.check } else { icons.x }}/>
    </span>
    <span class="sr-only">
      if is_met { "Met: " } else { "Not met: " }
    </span>
    <span class="words">{words}</span>
  </li>
}
