// The five ambassadors, as cutouts for a toy theater. Each is drawn in a box of 120 by 220, with
// his face in the same spot.
import ../rules/protocol { Court }
import ../rules/ranking { Standing }

pub view Figure(court: Court, standing: Standing = :first, is_bust: Bool = false) {
  <svg
    class="figure ink {court.name}"
    viewBox={if is_bust { "18 30 84 84" } else { "0 0 120 220" }}
    aria-hidden="true"
  >
    match court {
      :aubrenne => <Marquis><Face standing={standing}/></Marquis>
      :lull => <Count><Face standing={standing}/></Count>
      :hrimm => <Jarl><Face standing={standing}/></Jarl>
      :karsk => <Marshal><Face standing={standing}/></Marshal>
      :oum => <Brother><Face standing={standing}/></Brother>
    }
  </svg>
}

view Face(standing: Standing) {
  <ellipse class="skin face" cx="60" cy="78" rx="20" ry="22"/>
  <path d="M46 85h1M73 85h1" stroke="#d9534a" stroke-width="8" opacity="0.3"/>
  match standing {
    :first => {
      <path d="M46 69q5-5 10-1M64 68q5-4 10 1M47 75q4 4 9 0M64 75q5 4 9 0" fill="none"/>
      <path d="M53 90q7 7 14 0" fill="none"/>
    }
    :level_with(_) => {
      <path d="M46 70h10M64 68q5-5 10-1M47 75h9M64 75h9M55 92h10" fill="none"/>
      <path d="M54 77v0M71 77v0" stroke-width="4"/>
    }
    :below(_) => {
      <ellipse
        class="flush"
        cx="60"
        cy="78"
        rx="19"
        ry="21"
        fill="#e0301e"
        stroke="none"
        opacity="0.22"
      />
      <path d="M45 68l11 5M75 68l-11 5M53 94q7-7 14 0" fill="none" stroke-width="2.6"/>
      <path d="M52 77v0M68 77v0" stroke-width="4.5"/>
    }
  }
  <path d="M60 77l-3 8h4" fill="none" stroke-width="1.4"/>
}

view Marquis(children: view()) {
  <path d="M46 175l3 34h8l1-34zM62 175l1 34h8l3-34z" fill="#fffaf0"/>
  <path d="M57 207v9H36q2-8 13-9zM63 207v9h21q-2-8-13-9z" fill="#b5352c"/>
  <path class="cloth" d="M40 102h40q4 40 22 80q-42 12-84 0q18-40 22-80z"/>
  <path d="M52 102h16l7 74l-15 6l-15-6z" fill="#fbeec2"/>
  <path d="M60 140v0M60 152v0M60 164v0" stroke-width="4"/>
  <path
    class="cloth"
    d="M40 104L12 134l22 22l8-9l-13-13l15-12zM80 104l28 30l-22 22l-8-9l13-13l-15-12z"
  />
  <circle class="skin" cx="40" cy="153" r="6"/>
  <circle class="skin" cx="80" cy="153" r="6"/>
  <g fill="#fffaf0">
    for row, (spread, y) in [(25, 110), (28, 95), (29, 79), (26, 63), (21, 47), (11, 34)] key row {
      <circle cx={60 - spread} cy={y} r="12"/>
      <circle cx={60 + spread} cy={y} r="12"/>
    }
    <circle cx="60" cy="50" r="15"/>
    <path d="M52 98l-3 12l5 2l-1 8l7 7l7-7l-1-8l5-2l-3-12z"/>
  </g>
  children()
  <path d="M72 89v0" stroke-width="2.6"/>
}

view Count(children: view()) {
  <path d="M58 204v12H38q-8-2-8-10q8 6 18-2zM62 204v12h20q8-2 8-10q-8 6-18-2z" fill="#e2b64f"/>
  <path class="cloth" d="M44 102h32q12 50 16 90q8 12 24 14q-44 5-86 0q2-60 14-104z"/>
  <path d="M55 104l-3 103h16l-3-103z" fill="#cbb0e0"/>
  <path class="cloth" d="M44 106q-18 22-16 48q16 6 26-10l-8-10zM76 106q16 18 15 38l-14 6z"/>
  <circle class="skin" cx="53" cy="139" r="6"/>
  <path d="M85 150v12" fill="none"/>
  <circle class="skin" cx="85" cy="148" r="6"/>
  <circle cx="85" cy="169" r="8" fill="#fbeec2"/>
  <path d="M85 164v5l3 2" fill="none" stroke-width="1.3"/>
  <path d="M38 62q-8 24 0 36h44q8-12 0-36z" fill="#33222b"/>
  <path d="M36 96l-4 8l8 1l1 7l8-3l5 6l6-4l6 4l5-6l8 3l1-7l8-1l-4-8z" fill="#fffaf0"/>
  children()
  <path d="M56 99l4 10l4-10z" fill="#33222b"/>
  <path d="M70 42q10-30 34-18q18 14 8 46q-8-34-36-24z" fill="#f3c3d3"/>
  <path class="cloth" d="M38 56q0-26 20-26q22 0 23 24z"/>
  <path class="cloth" d="M10 68q18-22 54-20q26 0 40 12q-46-2-94 8z"/>
}

view Jarl(children: view()) {
  <path d="M36 196h20v20H28q0-9 8-10zM84 196H64v20h28q0-9-8-10z" fill="#6b4a33"/>
  <path class="cloth" d="M36 96h48q30 36 20 94H16q-10-58 20-94z"/>
  <rect x="11" y="184" width="98" height="17" rx="8" fill="#f1ece2"/>
  <path d="M53 130h14v54H53z" fill="#f1ece2"/>
  <path
    class="cloth"
    d="M28 106q-26 24-18 46q14 14 36 10l-2-18l-14-4zM92 106q26 24 18 46q-14 14-36 10l2-18l14-4z"
  />
  <ellipse cx="51" cy="153" rx="10" ry="9" fill="#b5352c"/>
  <ellipse cx="69" cy="153" rx="10" ry="9" fill="#b5352c"/>
  <rect x="22" y="88" width="76" height="24" rx="12" fill="#f1ece2"/>
  <path d="M39 76q-8 30 6 46l4-4l11 20l11-20l4 4q14-16 6-46z" fill="#d9803a"/>
  children()
  <circle cx="60" cy="82" r="4.5" fill="#e0685a" stroke-width="1.3"/>
  <path class="cloth" d="M38 50q2-26 22-26t22 26z"/>
  <circle cx="60" cy="21" r="6" fill="#f1ece2"/>
  <path d="M30 54q0-10 10-10h40q10 0 10 10v26q-5 8-10 0V62H40v18q-5 8-10 0z" fill="#f1ece2"/>
}

view Marshal(children: view()) {
  <path d="M80 150q10 34 30 52l-3 4q-24-18-32-54z" fill="#b9bec4"/>
  <path d="M44 154h32l-2 32H46z" fill="#fffaf0"/>
  <path d="M45 180h14v36H36q2-8 11-9zM75 180H61v36h23q-2-8-11-9z" fill="#33222b"/>
  <path class="cloth" d="M28 108l-4 48h11l6-40zM92 108l4 48H85l-6-40z"/>
  <path class="cloth" d="M30 104q30-12 60 0l-12 44l4 18H38l4-18z"/>
  <path d="M46 114h28M48 123h24M50 132h20" stroke="#f0cd6e" stroke-width="3"/>
  <path d="M41 143h38v8H41z" fill="#fffaf0"/>
  <path d="M21 114q0-15 21-13v8zM99 114q0-15-21-13v8zM55 141h10v12H55z" fill="#e2b64f"/>
  <circle cx="29" cy="160" r="6" fill="#fffaf0"/>
  <circle cx="91" cy="160" r="6" fill="#fffaf0"/>
  children()
  <path
    d="M60 85q-10-3-18 1q-8 1-12-8q0 16 16 13l14-4l14 4q16 3 16-13q-4 9-12 8q-8-4-18-1z"
    fill="#33222b"
    stroke-width="1"
  />
  <path d="M55 36l5-30l5 30z" fill="#e2b64f"/>
  <path d="M34 64l4-6q0-26 22-26t22 26l4 6q-26-5-52 0z" fill="#59616b"/>
  <path d="M60 40l6 8l-6 8l-6-8z" fill="#e2b64f" stroke-width="1.2"/>
}

view Brother(children: view()) {
  <ellipse cx="60" cy="24" rx="19" ry="5" fill="none" stroke="#e2b64f" stroke-width="3.5"/>
  <path d="M79 25q14 30 2 76" fill="none" stroke-width="1.2"/>
  <path class="skin" d="M57 205v11H38q0-8 10-11zM63 205v11h19q0-8-10-11z"/>
  <path class="cloth" d="M42 100h36q12 50 13 108l-10-3l-10 3l-11-3l-11 3l-10-3l-10 3q1-58 13-108z"/>
  <path d="M68 176l14-1l1 15l-14 1z" fill="#b9a56c" stroke-dasharray="2 3" stroke-width="1.3"/>
  <path
    d="M34 158q26 7 52 0M50 162l-3 30M53 162l3 22"
    fill="none"
    stroke="#ecd9a5"
    stroke-width="3"
  />
  <path
    class="cloth"
    d="M41 104q-20 22-14 46q16 4 29-8l-2-14l-10 2zM79 104q20 22 14 46q-16 4-29-8l2-14l10 2z"
  />
  <path class="cloth" d="M60 36q30 20 28 52q-2 20-28 22q-26-2-28-22q-2-32 28-52z"/>
  <path class="skin" d="M60 116q-8 10-7 24h14q1-14-7-24v24"/>
  children()
}
