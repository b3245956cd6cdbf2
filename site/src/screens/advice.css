p { margin: 0.5rem 0 1rem; color: var(--mist); font-style: italic }
.suggestion { display: grid; grid-template-columns: 4.5rem 1fr; align-items: center; gap: 1rem; margin-bottom: 1rem; padding: 0.7rem 1rem }
dl { display: grid; grid-template-columns: auto 1fr; align-items: baseline; gap: 0.3rem 0.8rem; margin: 0 }
dt { color: var(--faded); font-size: 0.9rem; font-weight: 400 }
dd { margin: 0; color: var(--ink); font-size: 1.15rem; font-weight: 700 }
footer { display: flex; flex-wrap: wrap; align-items: center; justify-content: end; gap: 0.6rem }

/* On a narrow phone the guest makes way for the words, and at a large font he leaves. */
@media (max-width: 22rem) {
  .suggestion { grid-template-columns: 2.5rem 1fr; gap: 0.5rem; padding: 0.5rem }
  dl { gap: 0 0.5rem }
  p, dt, dd { line-height: 1.25 }
  footer { margin-top: 0 }
}

@media (max-width: 19rem) {
  .suggestion { display: block }
  .suggestion :global(svg) { display: none }
}
