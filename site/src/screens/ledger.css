section {
  display: grid;
  grid-template-rows: auto 1fr auto;
  gap: 0.35rem;
  padding: 0.55rem clamp(0.45rem, 1vw, 0.75rem);
  border-top: 4px solid var(--court);
  font-size: clamp(0.84rem, 1.2vw, 0.95rem);
  line-height: 1.3;
}

.customs li { display: flex; justify-content: space-between; margin: 0 -0.3rem; padding: 0 0.3rem; border-radius: 3px; color: var(--faded) }
.customs .current { background: color-mix(in srgb, var(--court) 22%, var(--paper)); color: var(--ink) }
.customs span { font-style: italic }
.customs small { color: inherit; font-size: 0.9em; font-weight: 700 }
.missed span { text-decoration: line-through }

.ranking { padding-top: 0.35rem; border-top: 1px solid #33222b30 }
.ranking li { display: grid; grid-template-columns: 4.9em 1fr 1.5em; align-items: center }
.own { color: var(--court-ink); font-weight: 700 }
.tally { font-variant-numeric: lining-nums tabular-nums; text-align: right }
.bar { display: flex; height: 0.65rem; background: #33222b0d }
.bar span { background: var(--court); transition: width 0.35s }
.elsewhere { opacity: 0.45 }
