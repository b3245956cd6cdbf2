// An ambassador's face, name and verdict, which head both his ledger and his letter.
import ../art/figures { Figure }
import ../prose/names { court_name }
import ../rules/protocol { Court }
import ../rules/ranking { Standing }

pub view Nameplate(court: Court, standing: Standing) {
  <header>
    <div class="cameo"><Figure court={court} standing={standing} is_bust/></div>
    <div>
      <h2>{court_name(court)}</h2>
      <Verdict standing={standing}/>
    </div>
  </header>
}

view Verdict(standing: Standing) {
  match standing {
    :first => <p class="verdict good">"Counts himself first"</p>
    :level_with(rival) => <p class="verdict level">"Level with {court_name(rival)}"</p>
    :below(rival) => <p class="verdict bad">"Below {court_name(rival)}!"</p>
  }
}
