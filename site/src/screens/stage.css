/* Sizes are in hundredths of the stage's width, so that everything scales with the backdrop. */
#stage {
  /* The labels follow the browser's font only while there's room, by way of two units.

     --roomy is for a wide stage, and is 1cqw at the usual font of 16px. It gains half of what the
     font does, and stops at 14% more.

     --tight is for a narrow stage, where labels in proportion would be too small to read. It's the
     browser's font, but grows past 16px only as far as 4.5cqw, and shrinks on the narrowest phones. */
  --roomy: clamp(1cqw, 1cqw + (1rem - 16px) / 2, 1.14cqw);
  --tight: clamp(min(16px, 5.2cqw), 1rem, 4.5cqw);

  /* Each label's size on a wide stage. A sash keeps above the 9px that test/labels.mjs calls readable. */
  --plaque-text: calc(1.8 * var(--roomy));
  --card-text: calc(1.7 * var(--roomy));
  --sash-text: max(1.5 * var(--roomy), 9.3px);

  /* On a narrow one they're all just readable. A sash and an old card are the same size. */
  --narrow-plaque-text: max(1.8cqw, 0.6 * var(--tight));
  --narrow-worn-text: calc(0.58 * var(--tight));

  /* A place's worth is short and has the sky to itself, so on any stage it takes the larger unit. */
  --worth-text: max(2 * var(--roomy), 0.7 * var(--tight));

  position: relative;
  container-type: inline-size;
  overflow: clip;
  outline: 2px solid var(--gold);
  -webkit-user-select: none;
  user-select: none;
}

/* A finger that sets off sideways is left to the page, and one that sets off up or down scrolls. */
.spot { position: absolute; top: 5%; width: 12.5%; min-width: 0; height: 95%; padding: 0; border-radius: 6cqw 6cqw 0 0; translate: -50%; cursor: grab; touch-action: pan-y pinch-zoom }
.choosing .spot { cursor: pointer }
.spot.target { background: #fff5 }
.spot[aria-pressed="true"] { background: #fff8 }
.spot:focus-visible { outline: 3px solid var(--ink); outline-offset: -3px }

.plaque, .worth, .sash, .old-card { position: absolute; left: 50%; translate: -50%; line-height: 1; text-align: center }

.plaque {
  bottom: 0.5cqw;
  width: 94%;
  min-width: min-content;
  padding: calc((2.6cqw - var(--plaque-text)) / 2) 0; /* One line is 2.6cqw high at any font, and so stays below the sash. */
  border: 1px solid var(--ink);
  border-radius: 2px;
  background: var(--paper);
  color: var(--ink);
  font-size: var(--plaque-text);
  white-space: normal;
}

.worth {
  top: -3%;
  z-index: 3;
  padding: 0.25em 0.5em;
  border: 1px solid var(--paper);
  border-radius: 1em;
  background: var(--court-ink);
  color: white;
  font-size: var(--worth-text);
  font-weight: 700;
}

.actor {
  position: absolute;
  bottom: 11%;
  width: 12%;
  translate: -50%;
  pointer-events: none;
  transition: left 0.45s ease-in-out, transform 0.15s;
}

.actor.held { z-index: 2; filter: drop-shadow(0 0.8cqw 0.5cqw #0007); transform: translateY(-5%) rotate(-3deg) }
.actor.dragged { transition: transform 0.15s }

.sash { bottom: -1cqw; padding: 0.15em 0.5em; border-radius: 1em; background: var(--court-ink); color: white; font-size: var(--sash-text) }

/* A rewritten guest wears his morning's card between his face and his sash, clear of the props. */
.old-card {
  bottom: 1.8cqw;
  width: 98%;
  padding: 0.3cqw 0;
  border: 1px dashed var(--ink);
  border-radius: 2px;
  background: white;
  box-shadow: 0 0 0 1px white, 0 2px 4px #0008;
  color: var(--ink);
  font-size: var(--card-text);
  font-weight: 700;
}

.old-card small { display: flex; align-items: center; justify-content: center; gap: 0.25em; color: inherit; font-size: 1em; font-style: italic; font-weight: 400 }

/* A stage is narrow if it's small, or if it's small beside the browser's font. */
@container (max-width: max(560px, 29rem)) {
  .actor {
    --two-line-plaque-height: calc(1.45 * var(--tight));
    --sash-height: calc(0.8 * var(--tight));
  }

  /* A plaque may take two lines here, so the guests stand back from it. */
  .actor { bottom: max(11%, var(--two-line-plaque-height)) }
  .plaque { bottom: 0; width: 98%; font-size: var(--narrow-plaque-text); line-height: 0.9 }

  /* The longest name is 4em wide, and has to keep within its place, which is just over 12.4cqw. */
  .sash { bottom: 0; padding-inline: min(0.5em, (12.4cqw - 4em) / 2); font-size: var(--narrow-worn-text) }

  /* There's room for only two lines under his chin, and 4.12em holds the longest word, "Peacocks". */
  .old-card { bottom: var(--sash-height); width: max(102%, 4.12em); padding: 0; font-size: var(--narrow-worn-text); font-weight: 400; line-height: 0.95 }
  .old-card small { display: inline }
  .old-card :global(svg) { display: none }
}

@media (hover: hover) {
  .spot:hover { background: #fff4 }
}
