// The things that hang over the five places, and show what each one gets. Each stands on (0, 0),
// and is about 100 units high.
import ../rules/protocol { Ceremony, Place }

pub view Prop(ceremony: Ceremony, place: Place) {
  match ceremony {
    :gate => <ArrivalClock minutes={40 + place * 10}/>
    :bows => <Duchess bend={[112, 82, 52, 18, 0][place]}/>
    :fire => <Thermometer warmth={4 - place}/>
    :gifts => <Gift place={place}/>
    :toasts => <Speech lines={[10, 7, 4, 2, 1][place]}/>
    :portrait => <Laurel size={[0.5, 0.75, 1.1, 0.75, 0.5][place]}/>
  }
}

// `minutes` counts from two o'clock. The guests were invited for three.
view ArrivalClock(minutes: Int) {
  <g transform="translate(0 -36)">
    <circle r="27" fill="#e2b64f"/>
    <circle r="22" fill="#fffaf0"/>
    for hour in 0..12 {
      <path d="M0-19v2" transform="rotate({hour * 30})" stroke-width="1"/>
    }
    <path d="M0 0v-11" transform="rotate({60 + minutes / 2})" stroke-width="3"/>
    <path d="M0 0v-17" transform="rotate({minutes * 6})" stroke="#b5352c" stroke-width="2.4"/>
  </g>
}

// `bend` is in degrees from upright.
view Duchess(bend: Int) {
  <ellipse cy="-52" rx="54" ry="56" fill="#e2b64f"/>
  <ellipse cy="-52" rx="49" ry="51" fill="#fbf0d6"/>
  <g transform="translate({-bend / 8} -44)">
    <path d="M-6 0q-16 8-18 32q24 6 46 0q-2-24-16-32z" fill="#2f7a78"/>
    <g transform="rotate({bend})">
      <path d="M-6 2l-2-24q8-5 16 0l-2 24z" fill="#2f7a78"/>
      <circle cx="-8" cy="-34" r="5" fill="#d8d4d0"/>
      <circle cy="-32" r="8" fill="#f7d3bd"/>
      <path d="M-6-39l-2-11l5 4l3-6l3 6l5-4l-2 11z" fill="#e2b64f" stroke-width="1.2"/>
      <path d="M4-33v0M0-19l3 11l9 3" fill="none"/>
    </g>
  </g>
}

const mercury_colors: [Literal; 5] = ["#23608f", "#4a8cc2", "#e0a526", "#e0762a", "#c4402f"]

view Thermometer(warmth: Int) {
  <rect x="-17" y="-108" width="34" height="102" rx="17" fill="#fbf0d6"/>
  <rect x="-5" y="-98" width="10" height="70" rx="5" fill="#fff"/>
  <path d="M8-90h4M8-76h4M8-62h4M8-48h4" stroke-width="1"/>
  <g fill={mercury_colors[warmth]}>
    <path d="M-4-26v{-10 - warmth * 14}h8V-26z" stroke="none"/>
    <circle cy="-23" r="9"/>
  </g>
}

view Gift(place: Place) {
  <path d="M-56-8h112v7H-56zM-40-1l8 10l4-10M40-1l-8 10l-4-10" fill="#8a5a38"/>
  <g transform="translate(0 -8)">
    match place {
      0 => {
        <path
          d="M-24 0v-40q-10 2-16-4q-6 14 0 32h-11q-12-30-3-62q10-22 34-12q66-14 72 34V0H34v-24H-6V0z"
          fill="#a9adb8"
        />
        <path d="M-4-89q18-3 34 3v42H-4z" fill="#b5352c"/>
        <path d="M-26-80q22-6 18 20q-6 18-20 4" fill="#c2c5ce"/>
        <path d="M-40-50q-8 10-20 6q10-2 15-11z" fill="#fffaf0"/>
        <path d="M-41-68v0" stroke-width="4"/>
        <path d="M0-50h26" stroke="#e2b64f" stroke-width="4"/>
      }
      1 => {
        <path d="M-14-70v58M-6-68v48M2-62v34M10-58v20" stroke-width="1"/>
        <path
          d="M-28 0v-78q16-6 28 8q12 10 28 2L-6-6V0zM-21-12l37-46q-12 0-20-6t-17-7z"
          fill="#e2b64f"
          fill-rule="evenodd"
        />
      }
      2 => {
        <path d="M-24 0v-7h5v-26a19 19 0 0 1 38 0v26h5v7z" fill="#b5652f"/>
        <circle cy="-31" r="13" fill="#fffaf0"/>
        <path d="M0-40v9l6 3" fill="none"/>
      }
      3 => {
        <path d="M-20 0v-16l28-12q10 3 12 12V0zM-20-16h40" fill="#f6d257"/>
        <path d="M-10-8v0M3-6v0M12-10v0" stroke="#c1922a" stroke-width="5"/>
      }
      else => <path d="M-6 0l1-11q5-6 10 0l1 11zM-6-3h12" fill="#d8dce2" stroke-width="1.2"/>
    }
  </g>
}

view Speech(lines: Int) {
  length = 16 + lines * 9

  <g transform="translate(0 -112)">
    <rect x="-30" width="60" height={length} fill="#fffaf0"/>
    for line in 1..=lines {
      <path
        d="M-21 {3 + line * 9}h{if line == lines { 14 } else { 42 }}"
        stroke-dasharray="14 4 7 4"
        stroke-width="1.4"
      />
    }
    <rect x="-35" y="-4" width="70" height="8" rx="4" fill="#e2b64f"/>
    <rect x="-35" y={length - 4} width="70" height="8" rx="4" fill="#ecd9a5"/>
  </g>
}

view Laurel(size: F64) {
  <g transform="translate(0 -36) scale({size})" fill="#e2b64f" stroke-width="1.2">
    for side in [-1, 1] {
      for leaf in 0..6 {
        <path d="M0 26q10 8 19-1q-10-6-19 1z" transform="scale({side} 1) rotate({leaf * -25})"/>
      }
    }
  </g>
}
