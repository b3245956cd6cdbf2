#purse { display: flex; align-items: center; justify-content: space-between; height: 2.4rem; margin-top: 2px; padding-left: 0.6rem; border-radius: 0 0 6px 6px; background: #0004; white-space: nowrap }
#purse.over { background: var(--bad) }
p { display: flex; align-items: center; gap: 0.3em; font-size: clamp(0.95rem, 2.5vw, 1.15rem) }
#purse button { padding-inline: 0.5rem; font-size: clamp(0.85rem, 2.2vw, 1rem) }

@media (max-width: 440px) {
  .gloss { display: none }
}
