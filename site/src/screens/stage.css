/* Sizes are in hundredths of the stage's width, so that everything scales with the backdrop. */
#stage {
  /* The labels follow the browser's font only while there's room. At the usual font, --roomy is 1cqw
     and is for a wide stage, and --tight is 1rem and is for a narrow one. */
  --roomy: clamp(1cqw, 1cqw + (1rem - 16px) / 2, 1.14cqw);
  --tight: clamp(min(16px, 5.2cqw), 1rem, 4.5cqw);

  position: relative;
  container-type: inline-size;
  overflow: clip;
  outline: 2px solid var(--gold);
  -webkit-user-select: none;
  user-select: none;
}

/* A finger that sets off sideways is left to the page, and one that sets off up or down scrolls. */
.spot { position: absolute; top: 5%; width: 12.5%; min-width: 0; height: 95%; padding: 0; border-radius: 6cqw 6cqw 0 0; translate: -50%; cursor: grab; touch-action: pan-y pinch-zoom }
.choosing .spot { cursor: pointer }
.spot.target { background: #fff5 }
.spot[aria-pressed="true"] { background: #fff8 }
.spot:focus-visible { outline: 3px solid var(--ink); outline-offset: -3px }

.plaque, .worth, .sash, .old-card { position: absolute; left: 50%; translate: -50%; line-height: 1; text-align: center }

.plaque {
  bottom: 0.5cqw;
  width: 94%;
  min-width: min-content;
  padding: calc(1.3cqw - 0.9 * var(--roomy)) 0;
  border: 1px solid var(--ink);
  border-radius: 2px;
  background: var(--paper);
  color: var(--ink);
  font-size: calc(1.8 * var(--roomy));
  white-space: normal;
}

.worth {
  top: -3%;
  z-index: 3;
  padding: 0.25em 0.5em;
  border: 1px solid var(--paper);
  border-radius: 1em;
  background: var(--court-ink);
  color: white;
  font-size: max(2 * var(--roomy), 0.7 * var(--tight));
  font-weight: 700;
}

.actor {
  position: absolute;
  bottom: 11%;
  width: 12%;
  translate: -50%;
  pointer-events: none;
  transition: left 0.45s ease-in-out, transform 0.15s;
}

.actor.held { z-index: 2; filter: drop-shadow(0 0.8cqw 0.5cqw #0007); transform: translateY(-5%) rotate(-3deg) }
.actor.dragged { transition: transform 0.15s }

.sash { bottom: -1cqw; padding: 0.15em 0.5em; border-radius: 1em; background: var(--court-ink); color: white; font-size: max(1.5 * var(--roomy), 9.3px) }

/* A rewritten guest wears his morning's card between his face and his sash, clear of the props. */
.old-card {
  bottom: 1.8cqw;
  width: 98%;
  padding: 0.3cqw 0;
  border: 1px dashed var(--ink);
  border-radius: 2px;
  background: white;
  box-shadow: 0 0 0 1px white, 0 2px 4px #0008;
  color: var(--ink);
  font-size: calc(1.7 * var(--roomy));
  font-weight: 700;
}

.old-card small { display: flex; align-items: center; justify-content: center; gap: 0.25em; color: inherit; font-size: 1em; font-style: italic; font-weight: 400 }

@container (max-width: max(560px, 29rem)) {
  /* A plaque may take two lines here, so the guests stand back from it. */
  .actor { bottom: max(11%, 1.45 * var(--tight)) }
  .plaque { bottom: 0; width: 98%; font-size: max(1.8cqw, 0.6 * var(--tight)); line-height: 0.9 }

  /* The longest name is 4em wide, and has to keep within its place. */
  .sash { bottom: 0; padding-inline: min(0.5em, 6.2cqw - 2em); font-size: calc(0.58 * var(--tight)) }

  /* There's room for only two lines under his chin. */
  .old-card { bottom: calc(0.8 * var(--tight)); width: max(102%, 4.12em); padding: 0; font-size: calc(0.58 * var(--tight)); font-weight: 400; line-height: 0.95 }
  .old-card small { display: inline }
  .old-card :global(svg) { display: none }
}

@media (hover: hover) {
  .spot:hover { background: #fff4 }
}
