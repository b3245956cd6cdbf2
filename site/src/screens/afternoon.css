/* A larger font widens the orders only so far, or it would shrink the stage and its labels. */
.desk { display: grid; grid-template-columns: minmax(0, 1fr) min(23rem, max(368px, 32vw)); gap: 0.9rem 22px }
.orders { display: flex; flex-direction: column; gap: 0.55rem }
h1 { font-size: 1.65rem; line-height: 1.3 }
.brief { min-height: 2.4em; color: var(--gold); font-style: italic; line-height: 1.2 }
.instructions { display: grid; gap: 0.5rem; color: var(--mist); line-height: 1.25 }
.instructions strong { color: var(--paper) }
.controls { display: flex; flex-wrap: wrap; justify-content: space-between; gap: 0.3rem; margin-top: auto }
#caution { width: 100%; margin: -0.3rem 0 0.3rem; color: var(--gold); font-size: 0.9rem; font-style: italic; line-height: 1.2; text-align: right }
.controls .primary { width: 100% }

.ledgers {
  display: grid;
  grid-column: 1 / -1;
  grid-template-columns: repeat(auto-fit, minmax(10.4rem, 1fr));
  gap: clamp(0.35rem, 1vw, 0.7rem);
}

/* The stage is never higher than the window. Its height is its width times --stage-shape. */
.theater { width: 100%; max-width: calc(100svh / var(--stage-shape)); margin-inline: auto }
.theater :global([role="tabpanel"]) { margin: 0; padding: 0 }

/* On a narrow screen, the stage stays in sight while the ledgers scroll under it. */
@media (max-width: 960px) {
  .desk { display: flex; flex-direction: column }
}

@media (max-width: 960px) and (orientation: portrait) {
  .theater { position: sticky; top: 0; z-index: 5; background: var(--baize); box-shadow: 0 6px 10px #0006 }

  /* A control that gets the focus comes out from under the stage and its bars. Those are the tabs,
     and in a frugal summit the count of cards, which may take two lines. */
  .desk { --bars-height: 3rem }
  .desk.frugal { --bars-height: 7.6rem }
  .orders :focus-visible { scroll-margin-top: calc(100vw * var(--stage-shape) + var(--bars-height)) }
}
