// The treaty is round and is signed in a ring, so that no name is at the top.
import ../prose/names { court_name }
import ../rules/protocol { Court }

pub view Treaty() {
  <svg
    viewBox="-160 -160 320 320"
    role="img"
    aria-label="The treaty, signed in a ring by all five courts"
    text-anchor="middle"
  >
    <circle r="138" fill="#f8efda"/>
    <circle r="70" fill="none" stroke="#b98b5a" stroke-dasharray="1 4" stroke-width="3"/>
    <text y="-6" font-size="17">"The Peace of"</text>
    <text y="19" font-size="25" font-weight="700">"Middling"</text>
    <g class="ring">
      for turn, court in Court.all key court {
        <g class={court.name} transform="rotate({turn * 72})">
          <text class="signature" y="-88">{court_name(court)}</text>
          <circle class="wax" cy="-134" r="17"/>
        </g>
      }
    </g>
  </svg>
}
