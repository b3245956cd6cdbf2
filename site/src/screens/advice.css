p { margin-top: 0.5rem; color: var(--mist); font-style: italic }
ol { display: grid; grid-template-columns: repeat(5, 1fr); gap: 0.3rem; margin: 1rem 0; padding: 0.7rem 0.4rem; border-radius: 3px; background: var(--paper); color: var(--ink) }
li { display: grid; align-content: start; font-size: 0.85rem; line-height: 1.2; text-align: center }
footer { display: flex; align-items: center; justify-content: end; gap: 0.6rem }
