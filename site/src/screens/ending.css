.shelf { display: grid; gap: 2rem; max-width: 66rem; margin: 0 auto }
button { justify-self: center }
.exhibit { display: grid; justify-items: center; margin-top: -1rem; text-align: center }

.book {
  display: grid;
  grid-template-columns: 1fr 1fr;
  align-items: center;
  border: 7px solid var(--court-ink);
  border-radius: 8px;
  background: linear-gradient(90deg, #0000 46%, #33222b30 50%, #0000 53%), var(--paper);
}

.page, figure { padding: clamp(1rem, 3vw, 2.2rem) }
.page { display: grid; gap: 0.6rem; font-size: 1.06rem; line-height: 1.4 }
h2 { color: var(--court-ink, var(--ink)); font-size: 1.8rem; line-height: 1.1 }
.source, .footnote, figcaption { color: var(--faded); font-size: 0.9rem }
.opening::first-letter { float: left; padding-right: 0.1em; color: var(--court-ink); font-size: 3em; line-height: 0.9 }
.footnote { padding-top: 0.4rem; border-top: 1px solid #33222b40 }
figcaption { margin-top: 0.7rem; font-style: italic; text-align: center; text-wrap: balance }
.signatory { white-space: nowrap }

.plate {
  display: flex;
  align-items: end;
  padding: 1.5rem 0.6rem 0.7rem;
  border: 4px double var(--ink);
  background:
    linear-gradient(0deg, #d9c8a5 1.5rem, #0000 0),
    repeating-conic-gradient(at 50% 38%, color-mix(in srgb, var(--court) 35%, var(--paper)) 0 6deg, var(--paper) 0 12deg);
  print-color-adjust: exact;
}

.plate div { flex-basis: 0; min-width: 0 }
#daybook { max-width: 44rem; margin: 0 auto }

@media screen and (max-width: 760px) {
  .book { grid-template-columns: 1fr; background: var(--paper) }
  figure { padding-bottom: 0 }
}

@media print {
  article { break-inside: avoid }
  .page { font-size: 0.9rem }
}
