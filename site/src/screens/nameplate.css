header { display: flex; align-items: center; gap: 0.5em }
h2 { color: var(--court-ink); font-size: 1.3em; line-height: 1.1 }

.cameo {
  flex: none;
  width: clamp(2.2rem, 4vw, 3.1rem);
  overflow: hidden;
  border-radius: 50%;
  background: color-mix(in srgb, var(--court) 35%, var(--paper));
}

.verdict { font-weight: 700 }
.level { color: var(--level) }
