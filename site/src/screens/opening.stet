// Monday morning, when the master of ceremonies meets the guests.
import ../art/figures { Figure }
import ../game
import ../prose/lore { motto, prize }
import ../prose/names { court_name, realm }
import ../rules/customs { custom_of }
import ../rules/protocol { Ceremony, Court }

pub view Opening() {
  <header>
    if game.is_save_unreadable {
      <p class="alert warning">
        "The summit that was saved in this browser could not be read, so this is a new one."
      </p>
    }
    <p class="eyebrow">"A summit in four afternoons"</p>
    <h1 id="heading" tabindex="-1">"Everyone Came First"</h1>
    <p class="lede">
      "Five courts are ready to sign a peace, and none will accept second place. "
      "Luckily, no two of them agree on what first place is."
    </p>
  </header>
  <ul class="cast">
    for court in Court.all { <Introduction court={court}/> }
  </ul>
  <footer>
    <section>
      <p class="lede">
        "You are master of ceremonies to the Duchess of Middling. Stage the visit so that every "
        "ambassador can write home, truthfully, that he was the most important person there."
      </p>
      <button class="primary" on.click={game.prepare()}>"Receive the ambassadors"</button>
    </section>
    <section id="frugal">
      <p>
        <strong>"A harder game: the frugal summit."</strong>
        " Each guest’s place at each ceremony is written on a card. Every day the Duchess pays to "
        "rewrite just the fewest cards that can meet the demands and put all five first, and you "
        "may not use one more. At the end she draws up her account."
      </p>
      <button class="ghost" on.click={game.begin_frugally()}>"Begin a frugal summit"</button>
    </section>
  </footer>
}

view Introduction(court: Court) {
  <li class={court.name}>
    <div class="niche"><Figure court={court}/></div>
    <div class="paper">
      <h2><small>"{realm(court)} of "</small>{court_name(court)}</h2>
      for ceremony in Ceremony.all {
        if custom_of(court, ceremony) is some(custom) and custom.is_chief {
          <p class="prize">"Prizes " <strong>{prize(ceremony, custom.taste)}</strong></p>
        }
      }
      <q>{motto(court)}</q>
    </div>
  </li>
}
