/* A larger font widens the orders only so far, or it would shrink the stage and its labels. */
.desk { display: grid; grid-template-columns: minmax(0, 1fr) min(23rem, max(368px, 32vw)); gap: 0.9rem 22px }
.orders { display: flex; flex-direction: column; gap: 0.55rem }
h1 { font-size: 1.65rem; line-height: 1.3 }
.brief { min-height: 2.4em; color: var(--gold); font-style: italic; line-height: 1.2 }
.instructions { display: grid; gap: 0.5rem; color: var(--mist); line-height: 1.25 }
.instructions strong { color: var(--paper) }
.controls { display: flex; flex-wrap: wrap; justify-content: space-between; gap: 0.3rem; margin-top: auto }
#caution { width: 100%; margin: -0.3rem 0 0.3rem; color: var(--gold); font-size: 0.9rem; font-style: italic; line-height: 1.2; text-align: right }
.controls .primary { width: 100% }

.ledgers {
  display: grid;
  grid-column: 1 / -1;
  grid-template-columns: repeat(auto-fit, minmax(10.4rem, 1fr));
  gap: clamp(0.35rem, 1vw, 0.7rem);
}

/* The stage is 42% as high as it's wide, and is never higher than the window. */
.theater { width: 100%; max-width: calc(100svh / 0.42); margin-inline: auto }

.theater :global([role="tablist"]) { gap: 2px; margin: 0; border: 0; box-shadow: none }
.theater :global([role="tabpanel"]) { margin: 0; padding: 0 }

.theater :global([role="tab"]) {
  container-type: inline-size;
  flex: 1;
  justify-content: center;
  gap: 0;
  min-width: 0;
  height: 2.3rem;
  padding: 0;
  border: 0;
  border-radius: 6px 6px 0 0;
  background: #0004;
  color: var(--mist);
  font-size: clamp(0.85rem, 2vw, 1.1rem);
}

.theater :global([role="tab"][aria-selected="true"]) {
  background: var(--gold);
  box-shadow: none;
  color: var(--ink);
  font-weight: 700;
  outline-color: var(--ink);
  outline-offset: -6px; /* At the tab's edge, a dark ring would be lost against the page. */
}

/* A tab's words grow with the browser's font only while the tab has room for them. */
.name { font-size: min(1em, var(--largest, 28cqw)) }
.frugal { --largest: 18cqw }

.share { min-width: 1.4em; margin-inline: 0.75em 0.1em; border-radius: 2px; background: var(--paper); color: var(--ink); font-size: calc(0.85 * min(1em, var(--largest))); font-weight: 700; line-height: 1.25 }

/* A dot marks each ceremony in which a demand is still unmet. */
.wanting { position: relative }
.wanting::after { position: absolute; top: 0; right: -0.5em; width: 0.45em; height: 0.45em; border-radius: 50%; background: #e5452f; content: "" }

/* On a narrow screen, the stage stays in sight while the ledgers scroll under it. */
@media (max-width: 960px) {
  .desk { display: flex; flex-direction: column }
}

@media (max-width: 960px) and (orientation: portrait) {
  .theater { position: sticky; top: 0; z-index: 5; background: var(--baize); box-shadow: 0 6px 10px #0006 }

  /* A control that gets the focus comes out from under the stage. The count of cards may take two lines. */
  .orders :focus-visible { scroll-margin-top: calc(42vw + 3rem) }
  .frugal .orders :focus-visible { scroll-margin-top: calc(42vw + 7.6rem) }
}

/* Six tabs on a phone have no room for their shares beside their names. */
@media (max-width: 600px) {
  .frugal { --largest: 28cqw }
  .frugal .theater :global([role="tab"]) { flex-direction: column; gap: 1px; line-height: 1.1 }
  .share { margin: 0 }
}
