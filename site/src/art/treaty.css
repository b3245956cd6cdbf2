svg { display: block; width: min(19rem, 80vw); margin: 0 auto; fill: var(--ink) }
.ring { animation: turn 90s linear infinite }
.signature { fill: var(--court-ink); font-size: 23px; font-style: italic }
.wax { fill: var(--court-ink); stroke: var(--court); stroke-width: 6 }

@keyframes turn {
  to { rotate: 360deg }
}
