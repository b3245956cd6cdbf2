// The tabs that choose which ceremony is on the stage.
import widgets/tabs
import ../prose/names { capitalized }
import ../rules/cards { cards_apart_at }
import ../rules/demands { Demand }
import ../rules/plan { Plan }
import ../rules/protocol { Ceremony }

// In a frugal summit, `morning` has the morning's cards, and each tab shows its share of those that
// are rewritten.
pub view CeremonyTabs(
  plan: Plan,
  demands: [Demand],
  morning: Plan?,
  selected: Ceremony,
  on.select: Ceremony,
) {
  <tabs.Tabs
    id="ceremonies"
    class="ceremonies"
    class.with-shares={morning is not none}
    aria-label="Ceremonies"
    items={plan.day.ceremonies()}
    selected={selected}
    on.select={on.select(value)}
  >
    view label(ceremony) {
      is_wanting = demands.any(demand => demand.ceremony == ceremony and not demand.is_met(plan))
      <span class="name" class.wanting={is_wanting}>{capitalized(ceremony.name)}</span>
      if morning is some(cards) {
        <span class="sr-only">", cards rewritten: "</span>
        <span class="share">"{cards_apart_at(cards, plan, ceremony)}"</span>
      }
    }
  </tabs.Tabs>
}
