// The count of rewritten cards, which stays with the stage.
import icons { Icon }
import ../prose/names { card_count }
import ../rules/budget { Budget }
import ../rules/plan { Plan }

pub view Purse(budget: Budget, plan: Plan, on.put_back) {
  spent = budget.spent_on(plan)

  <div id="purse" class.over={not budget.covers(plan)}>
    <p role="status">
      <Icon name={if budget.covers(plan) { icons.pencil } else { icons.triangle_alert }}/>
      <strong>"{spent} of {card_count(budget.allowance())}"</strong>
      <span class="gloss">" rewritten"</span>
    </p>
    <button class="small" disabled={spent == 0} on.click={on.put_back()}>
      "Put the morning’s cards back"
    </button>
  </div>
}
