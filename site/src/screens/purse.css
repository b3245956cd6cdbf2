#purse { display: flex; flex-wrap: wrap; align-items: center; justify-content: space-between; gap: 0.2rem; min-height: 2.4rem; margin-top: 2px; padding: 0.3rem 0.3rem 0.3rem 0.6rem; border-radius: 0 0 6px 6px; background: #0004; white-space: nowrap }
#purse.over { background: var(--bad) }
p { display: flex; align-items: center; gap: 0.3em; font-size: clamp(0.95rem, 2.5vw, 1.15rem) }
#purse button { height: 1.8rem; padding-inline: clamp(0.3rem, 1.2vw, 0.8rem); border: 1px solid var(--gold); background: #2f6159; box-shadow: 0 2px 0 #0008; color: var(--paper); font-size: clamp(0.85rem, 2.2vw, 1rem) }
#purse button:enabled:hover { background: #3b766c }

@media (max-width: 27.5rem) {
  .gloss { display: none }
}
