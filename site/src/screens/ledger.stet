// One ambassador's private count of the afternoon.
import ../prose/lore { prize }
import ../prose/names { capitalized, court_name }
import ../rules/customs { custom_of }
import ../rules/plan { Plan }
import ../rules/protocol { Ceremony, Court }
import ../rules/ranking { honor, ranking, standing, tally }
import ./nameplate { Nameplate }

// The most that anyone can earn is 20, which then fills a bar.
const percent_per_honor = 5

pub view Ledger(plan: Plan, judge: Court, on_stage: Ceremony) {
  <section
    id="ledger-{judge.name}"
    class="paper {judge.name}"
    aria-label="How {court_name(judge)} counts"
  >
    <Nameplate court={judge} standing={standing(plan, judge)}/>
    <Customs plan={plan} judge={judge} on_stage={on_stage}/>
    <ol class="ranking" aria-label="His ranking">
      for guest in ranking(plan, judge) {
        <li class={guest.name} class.own={guest == judge}>
          <span class="guest">{court_name(guest)}</span>
          <Bar total={tally(plan, judge, guest)} part={honor(plan, judge, guest, on_stage)}/>
        </li>
      }
    </ol>
  </section>
}

view Customs(plan: Plan, judge: Court, on_stage: Ceremony) {
  <ul class="customs" aria-label="What he prizes">
    for ceremony in plan.day.ceremonies() {
      custom = custom_of(judge, ceremony) else continue
      is_missed = not plan.attends(ceremony, judge)
      <li class.current={ceremony == on_stage} class.missed={is_missed}>
        <span>{capitalized(prize(ceremony, custom.taste))}</span>
        if is_missed { <small>" unseen"</small> } else if custom.is_chief { <small>" ×2"</small> }
      </li>
    }
  </ul>
}

// The solid part of the bar was earned in the ceremony that's on the stage.
view Bar(total: Int, part: Int) {
  <span class="bar">
    <span class="here" style.width="{part * percent_per_honor}%"></span>
    <span class="elsewhere" style.width="{(total - part) * percent_per_honor}%"></span>
  </span>
  <span class="tally">"{total}"</span>
}
