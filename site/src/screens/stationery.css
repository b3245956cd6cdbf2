.headline { display: grid; justify-items: center; gap: 0.4rem; margin: 0.8rem 0 2rem; text-align: center }
h1 { font-size: clamp(1.8rem, 4vw, 2.6rem); line-height: 1.1 }
.mailbag { display: flex; flex-wrap: wrap; justify-content: center; gap: 1.8rem 1.4rem }

/* The way on stays in sight, however long the letters are. */
.choices {
  position: sticky;
  bottom: 0.6rem;
  display: flex;
  flex-wrap: wrap;
  align-items: center;
  width: fit-content;
  margin: 1.8rem 0 0 auto;
  border-radius: 4px;
  background: #14121c;
  box-shadow: 0 2px 12px #0009;
}

.choices :global(button) { flex-grow: 1 }

@media (max-width: 350px) {
  .choices :global(button) { padding-inline: 0.6rem }
}

article {
  position: relative;
  display: flex;
  flex: 0 1 24.5rem;
  flex-direction: column;
  gap: 0.55rem;
  padding: 1.2rem 1.5rem;
  background: linear-gradient(#0000 49.7%, #33222b0e 50%, #0000 56%), var(--paper);
  font-size: 1.04rem;
  line-height: 1.35;
  rotate: -0.5deg;
  animation: arrive 0.5s backwards;
}

article:nth-child(even) { rotate: 0.6deg }
article:nth-child(2) { animation-delay: 0.1s }
article:nth-child(3) { animation-delay: 0.2s }
article:nth-child(4) { animation-delay: 0.3s }
article:nth-child(5) { animation-delay: 0.4s }
article :global(h2) { color: var(--court-ink); font-size: 1.25rem; line-height: 1.15 }
article :global(.signature) { color: var(--court-ink); font-size: 1.15rem; font-style: italic; text-align: right }
article :global(.margin) { margin-top: auto; padding-top: 0.5rem; border-top: 1px dashed #33222b55; color: var(--faded); font-size: 0.92rem }

.seal {
  position: absolute;
  top: -0.9rem;
  right: 1.2rem;
  display: grid;
  place-items: center;
  width: 3rem;
  height: 3rem;
  border-radius: 48% 52% 45% 55% / 54% 46% 54% 46%;
  background: var(--court-ink);
  box-shadow: inset 0 0 0 5px var(--court), 0 2px 4px #0007;
  color: var(--paper);
  font-size: 1.4rem;
}

/* Five letters in three columns leave a corner free for the buttons. */
@media (min-width: 1300px) {
  .choices { flex-direction: column; align-items: stretch; margin-top: -2.8rem }
}

@keyframes arrive {
  from { opacity: 0; translate: 0 1.5rem }
}
