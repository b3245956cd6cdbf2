p { margin: 0.5rem 0 1rem; color: var(--mist); font-style: italic }
.suggestion { display: grid; grid-template-columns: 4.5rem 1fr; align-items: center; gap: 1rem; margin-bottom: 1rem; padding: 0.7rem 1rem }
dl { display: grid; grid-template-columns: auto 1fr; align-items: baseline; gap: 0.3rem 0.8rem; margin: 0 }
dt { color: var(--faded); font-size: 0.9rem; font-weight: 400 }
dd { margin: 0; color: var(--ink); font-size: 1.15rem; font-weight: 700 }
footer { display: flex; align-items: center; justify-content: end; gap: 0.6rem }
