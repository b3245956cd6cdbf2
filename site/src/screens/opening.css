header, section { display: grid; justify-items: center; gap: 0.7rem; text-align: center }
header { padding-top: 1.5rem }
footer { display: grid; grid-template-columns: 1fr 1fr; gap: 1.4rem; max-width: 70rem; margin: 0 auto }
section { align-content: space-between; padding: 0.8rem 1rem }
#frugal { border-radius: 4px; background: #0004; color: var(--mist); line-height: 1.25 }
#frugal strong { color: var(--gold) }
#frugal button { height: auto; padding: 0.6rem 1.5rem; border: 1px solid var(--gold); font-size: 1.1rem; white-space: normal }
h1 { font-size: clamp(2.3rem, 6vw + 1rem - 16px, 4.2rem); line-height: 1 }

.cast { display: grid; grid-template-columns: repeat(5, 1fr); gap: 0.9rem; max-width: 70rem; margin: 1.4rem auto }
li { display: grid; grid-template-rows: auto 1fr; text-align: center }

.niche {
  padding: 1.3rem 22% 0;
  border: 2px solid var(--gold);
  border-bottom: 0;
  border-radius: 8rem 8rem 0 0;
  background: radial-gradient(circle at 50% 45%, #fbf0d6, color-mix(in srgb, var(--court) 55%, #fbf0d6));
}

.paper { padding: 0.7rem 0.8rem 0.9rem; border-top: 4px solid var(--court); border-radius: 0 0 3px 3px }
h2 { color: var(--court-ink); font-size: 1.5rem; line-height: 1.15 }
h2 small { display: block; color: var(--faded); font-size: 0.85rem; font-weight: 400 }
.prize { margin: 0.25rem 0 }
q { display: block; color: var(--faded); font-size: 0.92rem; font-style: italic; line-height: 1.25 }

@media (max-width: 47.5rem) {
  .cast, footer { grid-template-columns: 1fr; gap: 0.6rem }
  li { grid-template: auto / min(6rem, 28%) 1fr; text-align: left }
  .niche { display: grid; align-items: end; padding: 0.4rem 0.6rem 0; border: 0; border-radius: 3px 0 0 3px }
  .paper { border-top: 0; border-radius: 0 3px 3px 0 }
}
