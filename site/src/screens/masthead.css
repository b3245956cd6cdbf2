header { display: grid; grid-template-columns: 1fr auto 1fr; align-items: center; min-height: 3rem }
p { font-size: 1.2rem; font-style: italic }
ol { display: flex; gap: 1.4rem }
li.eyebrow { color: var(--mist) }
li[aria-current="true"] { border-bottom: 2px solid; color: var(--gold); font-weight: 700 }
button { justify-self: end }

@media print, (max-width: 53.75rem) {
  header { grid-template-columns: 1fr auto }
  ol { display: none }
}
