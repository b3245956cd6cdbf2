article { display: grid; grid-template-columns: minmax(0, 1fr); gap: 0.6rem; width: 100%; max-width: 44rem; margin: 0 auto; padding: clamp(1rem, 3vw, 2.2rem); break-inside: avoid }
h2 { color: var(--ink); font-size: 1.8rem; line-height: 1.1 }
.source { color: var(--faded); font-size: 0.9rem }
.closing { font-size: 1.06rem; font-style: italic; font-weight: 700 }
article :global(:is(div, table, thead, tr, th, td)) { background: none }
article :global(td) { border-color: #33222b30 }
