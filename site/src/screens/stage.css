/* Sizes are in hundredths of the stage's width, so that everything scales with the backdrop. */
#stage {
  position: relative;
  container-type: inline-size;
  overflow: clip;
  outline: 2px solid var(--gold);
  -webkit-user-select: none;
  user-select: none;
}

/* A finger that sets off sideways is left to the page, and one that sets off up or down scrolls. */
.spot { position: absolute; top: 5%; width: 12.5%; min-width: 0; height: 95%; padding: 0; border-radius: 6cqw 6cqw 0 0; translate: -50%; cursor: grab; touch-action: pan-y pinch-zoom }
.choosing .spot { cursor: pointer }
.spot.target { background: #fff5 }
.spot[aria-pressed="true"] { background: #fff8 }
.spot:focus-visible { outline: 3px solid var(--ink); outline-offset: -3px }

.plaque, .worth, .sash, .old-card { position: absolute; left: 50%; translate: -50%; line-height: 1; text-align: center }

.plaque {
  bottom: 0.5cqw;
  width: 94%;
  padding: 0.4cqw 0;
  border: 1px solid var(--ink);
  border-radius: 2px;
  background: var(--paper);
  color: var(--ink);
  font-size: max(1.8cqw, 0.6rem);
  white-space: normal;
}

.worth {
  top: -3%;
  z-index: 3;
  padding: 0.25em 0.5em;
  border: 1px solid var(--paper);
  border-radius: 1em;
  background: var(--court-ink);
  color: white;
  font-size: max(2cqw, 0.7rem);
  font-weight: 700;
}

.actor {
  position: absolute;
  bottom: 11%;
  width: 12%;
  translate: -50%;
  pointer-events: none;
  transition: left 0.45s ease-in-out, transform 0.15s;
}

.actor.held { z-index: 2; filter: drop-shadow(0 0.8cqw 0.5cqw #0007); transform: translateY(-5%) rotate(-3deg) }
.actor.dragged { transition: transform 0.15s }

.sash { bottom: -1cqw; padding: 0.15em 0.5em; border-radius: 1em; background: var(--court-ink); color: white; font-size: 1.5cqw }

/* A rewritten guest wears his morning's card between his face and his sash, clear of the props. */
.old-card {
  bottom: 1.8cqw;
  width: 98%;
  padding: 0.3cqw 0;
  border: 1px dashed var(--ink);
  border-radius: 2px;
  background: white;
  box-shadow: 0 0 0 1px white, 0 2px 4px #0008;
  color: var(--ink);
  font-size: max(1.7cqw, 0.6rem);
  font-weight: 700;
}

.old-card small { display: flex; align-items: center; justify-content: center; gap: 0.25em; color: inherit; font-size: 1em; font-style: italic; font-weight: 400 }

@container (max-width: 560px) {
  /* A plaque may take two lines here, so the guests stand back from it. */
  .actor { bottom: max(11%, 1.45rem) }
  .sash { bottom: 0; font-size: 0.58rem }
  .plaque { bottom: 0; line-height: 0.9 }

  /* There's room for only two lines under his chin. */
  .old-card { bottom: 0.8rem; width: 102%; padding: 0; font-size: 0.58rem; font-weight: 400; line-height: 0.95 }
  .old-card small { display: inline }
  .old-card :global(svg) { display: none }
}

@media (hover: hover) {
  .spot:hover { background: #fff4 }
}
