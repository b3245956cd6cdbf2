.ceremonies { gap: 2px; margin: 0; border: 0; box-shadow: none }

.ceremonies :global([role="tab"]) {
  container-type: inline-size;
  flex: 1;
  justify-content: center;
  gap: 0;
  min-width: 0;
  height: 2.3rem;
  padding: 0;
  border: 0;
  border-radius: 6px 6px 0 0;
  background: #0004;
  color: var(--mist);
  font-size: clamp(0.85rem, 2vw, 1.1rem);
}

.ceremonies :global([role="tab"][aria-selected="true"]) {
  background: var(--gold);
  box-shadow: none;
  color: var(--ink);
  font-weight: 700;
  outline-color: var(--ink);
  outline-offset: -6px; /* At the tab's edge, a dark ring would be lost against the page. */
}

/* A tab's words grow with the browser's font only while the tab has room for them. */
.name { font-size: min(1em, var(--largest, 28cqw)) }
.with-shares { --largest: 18cqw }

.share { min-width: 1.4em; margin-inline: 0.75em 0.1em; border-radius: 2px; background: var(--paper); color: var(--ink); font-size: calc(0.85 * min(1em, var(--largest))); font-weight: 700; line-height: 1.25 }

/* A dot marks each ceremony in which a demand is still unmet. */
.wanting { position: relative }
.wanting::after { position: absolute; top: 0; right: -0.5em; width: 0.45em; height: 0.45em; border-radius: 50%; background: #e5452f; content: "" }

/* Six tabs on a phone have no room for their shares beside their names. */
@media (max-width: 600px) {
  .with-shares { --largest: 28cqw }
  .with-shares :global([role="tab"]) { flex-direction: column; gap: 1px; line-height: 1.1 }
  .share { margin: 0 }
}
