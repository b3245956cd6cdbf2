// The backdrops. Each has a room with five places, and the peacocks to the right of it.
import ../rules/protocol { Ceremony, Place }
import ./props { Prop }

pub const stage_width = 1000
pub const stage_height = 420
pub const place_width = 125
pub const peacocks_x = 895

pub fn place_x(place: Place) -> Int { 215 + place * place_width }

table wall_color(ceremony: Ceremony) -> Literal {
  :gate     => "#bfdde4"
  :bows     => "#e6b9ae"
  :fire     => "#b9a68f"
  :gifts    => "#b4cbb8"
  :toasts   => "#a9aed0"
  :portrait => "#d9c8a5"
}

pub view Scenery(ceremony: Ceremony) {
  <svg class="figure ink" viewBox="0 0 {stage_width} {stage_height}" aria-hidden="true">
    <Peacocks/>
    <path d="M0 0h820v310H0z" fill={wall_color(ceremony)} stroke="none"/>
    if ceremony != :gate { <Paneling/> }
    match ceremony {
      :gate => <Courtyard/>
      :bows => <Throne/>
      :fire => <Hearth/>
      :gifts => <Parcels/>
      :toasts => <Goblets/>
      :portrait => <Studio/>
    }
    for place in 0..5 {
      <g class="prop" transform="translate({place_x(place)} 142)">
        <Prop ceremony={ceremony} place={place}/>
      </g>
      <ellipse
        cx={place_x(place)}
        cy="368"
        rx="48"
        ry="9"
        fill="#33222b"
        stroke="none"
        opacity="0.2"
      />
    }
    <path d="M806 0h22v420h-22z" fill="#e9dcc0"/>
    <path d="M813 0v420M821 0v420" opacity="0.2"/>
    for swag in 0..10 { <path d="M{swag * 100}-2q50 40 100 0z" fill="#8f2a2a"/> }
  </svg>
}

view Paneling() {
  for stripe in 0..21 {
    <path d="M{stripe * 40} 0h18v240h-18z" fill="#fff" stroke="none" opacity="0.12"/>
  }
  <path d="M0 240h820v70H0z" fill="#efe3c8"/>
  for panel in 0..13 {
    <path d="M{8 + panel * 63} 252h50v46h-50z" fill="none" opacity="0.2"/>
  }
  <path d="M0 310h820v110H0z" fill="#b98b5a"/>
  for board in 0..16 {
    <path d="M{board * 54} 310L{board * 66 - 180} 420" opacity="0.14"/>
  }
}

view Courtyard() {
  for merlon in 0..14 { <path d="M{merlon * 60} 44h36v26h-36z" fill="#dcceb0"/> }
  <path d="M0 66h820v244H0z" fill="#dcceb0"/>
  for stone in 0..24 {
    <rect
      x={140 + stone * 173 % 620}
      y={80 + stone * 9}
      width="38"
      height="15"
      rx="2"
      fill="#c9b893"
      stroke="none"
    />
  }
  <path d="M0 310h820v110H0z" fill="#b8ad98"/>
  <path d="M-2 310V20h142v290z" fill="#cbb992"/>
  <path d="M14 310V170a56 56 0 0 1 112 0v140z" fill="#efe3c8"/>
  <path d="M26 310V170a44 44 0 0 1 88 0v140z" fill="#f3c969"/>
  <path d="M42 137v45M60 128v54M80 128v54M98 137v45M31 150h78M26 170h88" stroke-width="3"/>
  <path d="M50 48h40v30q0 16-20 24q-20-8-20-24z" fill="#2f7a78"/>
  <path d="M59 80l-2-18l8 7l5-11l5 11l8-7l-2 18z" fill="#e2b64f"/>
  <path d="M26 310h88q4 34 60 34h646v38H130q-104 0-104-72z" fill="#a8352e"/>
}

view Throne() {
  <path d="M14 50h116v270H14z" fill="#2f7a78"/>
  <path d="M8 44h64Q66 130 8 190zM136 44H72q6 86 64 146z" fill="#8f2a2a"/>
  <path d="M4 32h136v18H4z" fill="#e2b64f"/>
  <path d="M38 320V190q0-30 34-46q34 16 34 46v130h-10v-26H48v26z" fill="#e2b64f"/>
  <path d="M48 268v-76q0-22 24-35q24 13 24 35v76z" fill="#b5352c"/>
  <rect x="32" y="264" width="80" height="20" rx="9" fill="#b5352c"/>
  <path d="M8 320h128v14H8zM-2 334h148v14H-2z" fill="#a8352e"/>
}

view Hearth() {
  <path d="M752 310V150h54v160z" fill="#274560"/>
  <path d="M752 150l6 20l5-20l7 30l6-30l6 16l5-16z" fill="#e8f6ff" stroke-width="1"/>
  <path d="M806 150l-18 12v164l18-16z" fill="#6b4a33"/>
  <path d="M14 0h116v170H14zM4 180h136v150H4z" fill="#cdbfa8"/>
  <path d="M-2 166h150v16H-2z" fill="#8a5a38"/>
  <path d="M22 330v-96q50-52 100 0v96z" fill="#33222b"/>
  <path d="M36 166v-30h8v30zM100 166v-30h8v30z" fill="#fffaf0"/>
  <path d="M40 132q-7-6 0-16q7 10 0 16M104 132q-7-6 0-16q7 10 0 16" fill="#f08a24" stroke="none"/>
  <g class="flame" stroke="none">
    <path
      d="M42 320q-20-30 2-62q2 16 10 18q-4-34 20-54q-2 30 16 46q6-6 6-16q24 36 6 68z"
      fill="#f0702a"
    />
    <path d="M56 320q-10-22 6-36q2 8 6 8q0-18 8-28q4 22 12 30t0 26z" fill="#fbd35a"/>
  </g>
  <rect x="34" y="316" width="76" height="13" rx="6" fill="#6b4a33"/>
  <linearGradient id="warmth">
    <stop offset="0" stop-color="#ff9a2e" stop-opacity="0.15"/>
    <stop offset="0.2" stop-color="#ff8a1e" stop-opacity="0.5"/>
    <stop offset="0.55" stop-color="#d9c0a0" stop-opacity="0.1"/>
    <stop offset="1" stop-color="#3f8fdc" stop-opacity="0.55"/>
  </linearGradient>
  <path d="M0 0h820v420H0z" fill="url(#warmth)" stroke="none"/>
}

view Parcels() {
  <Parcel x={12} y={262} size={120} color="#b5352c"/>
  <Parcel x={20} y={196} size={94} color="#4a8cc2"/>
  <Parcel x={40} y={150} size={66} color="#fbf0d6"/>
  <Parcel x={50} y={122} size={40} color="#8559ad"/>
  <path d="M70 122q-26-4-18-18q12-2 18 18q6-20 18-18q8 14-18 18z" fill="#e2b64f"/>
}

view Parcel(x: Int, y: Int, size: Int, color: Literal) {
  height = size * 7 / 10

  <rect x={x} y={y} width={size} height={height} fill={color}/>
  <rect x={x + size / 2 - 6} y={y} width="12" height={height} fill="#e2b64f"/>
}

view Goblets() {
  <path d="M10 262h124l6 86q-68 10-136 0z" fill="#fffaf0"/>
  <path d="M10 262q31 40 62 0q31 40 62 0z" fill="#8f2a2a"/>
  for tier in 0..4 {
    for glass in 0..=tier {
      <g transform="translate({72 - tier * 14 + glass * 28} {160 + tier * 34})">
        <path d="M0-18V-1M-7-1H7"/>
        <path d="M-12-33h24q0 16-12 16t-12-16z" fill="#f6d98a"/>
      </g>
    }
  }
}

view Studio() {
  <path d="M140 36h650v322H140z" fill="#e2b64f"/>
  <path
    d="M147 43h636v308H147z"
    fill="none"
    stroke="#a87a1c"
    stroke-width="5"
    stroke-dasharray="0 11"
  />
  <path d="M154 50h622v294H154z" fill="#9dbdc0"/>
  <path d="M154 270q120-70 260-20q170-80 362 0v94H154z" fill="#7fa08a" stroke="none"/>
  <path d="M154 50h110q-20 40-110 50zM776 50H666q20 40 110 50z" fill="#8f2a2a"/>
  <path d="M68 140L24 366M68 140l44 226M68 140v200" stroke="#6b4a33" stroke-width="7"/>
  <path d="M18 184h100v78H18z" fill="#fffaf0"/>
  <path d="M12 262h112v8H12z" fill="#8a5a38"/>
  for sitter in 0..5 {
    <path d="M{34 + sitter * 17} 220a5 5 0 1 1 1 0l6 30h-13z" fill="none" stroke-width="1"/>
  }
}

view Peacocks() {
  <path d="M820 0h180v310H820z" fill="#cfe6e4" stroke="none"/>
  <path d="M820 190q20-24 46-10q24-22 50-6q40-20 86 8v130H820z" fill="#4f7d4f"/>
  <path d="M820 310h182v112H820z" fill="#8fb46a"/>
  <path d="M930 166h32v150h-32zM922 156h48v10h-48zM922 316h48v12h-48z" fill="#e9dcc0"/>
  <g transform="translate(940 128)" stroke-width="1.2">
    for feather in -4..=4 {
      <g transform="rotate({feather * 21})">
        <path d="M0 0q-19-46 0-60q19 14 0 60z" fill="#2f9a7e"/>
        <circle cy="-45" r="4.5" fill="#23489c" stroke="#f0cd6e" stroke-width="2.5"/>
      </g>
    }
    <path d="M-3 14v14M4 14v14"/>
    <path d="M-5-24q0-8 6-8t5 10q-2 12 5 22q2 16-11 16T-11 0q8-12 6-20l-7-2z" fill="#2b58b8"/>
    <path d="M0-26v0" stroke="#fff" stroke-width="2.5"/>
  </g>
}
