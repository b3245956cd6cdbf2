@import "stet/look";

/* This sheet has what the screens share. Each screen's own rules are beside its code.

   A breakpoint in rem moves with the browser's font. Use one where words can neither wrap nor stop
   growing, so that something has to make way for them, as in the masthead or a dialog.

   A breakpoint in px stays put. Use one to choose a layout for the window, where what's inside
   copes with a larger font by itself, as letters do by wrapping and the tabs and the stage's labels
   do by growing no more. */
@palette { color: #e2b64f; gray: warm }

:root {
  --font-sans: "Iowan Old Style", "Palatino Linotype", Palatino, Georgia, "Liberation Serif", serif;
  --font-heading: var(--font-sans);
  --font-size: 1rem;
  --radius: 4px;
  --baize: #16302e;
  --paper: #f8efda;
  --ink: #33222b;
  --faded: #6b5a52;
  --gold: #e2b64f;
  --mist: #c5d2c6;
  --good: #27663c;
  --level: #805a00;
  --bad: #a82a20;
}

/* A court's name, as a class, gives its colors to all that's inside. */
.aubrenne { --court: #e0a526; --court-ink: #855c00; --skin: #fbe0cc }
.lull { --court: #8559ad; --court-ink: #6b3f96; --skin: #dfae86 }
.hrimm { --court: #4a8cc2; --court-ink: #23608f; --skin: #f7d3bd }
.karsk { --court: #c4402f; --court-ink: #a32d1e; --skin: #ebbd98 }
.oum { --court: #6d9150; --court-ink: #456a2b; --skin: #c48f68 }

body {
  min-height: 100dvh;
  background: radial-gradient(90rem 40rem at 50% 0, #27504a, transparent) no-repeat var(--baize);
  color: var(--paper);
}

body:has(.phase-night) { background: radial-gradient(70rem 36rem at 50% 0, #3a3358, transparent) no-repeat #161728 }

main {
  max-width: 82rem;
  margin: 0 auto;
  padding: 0 clamp(9.6px, 2vw, 1.5rem) 1.5rem;
  background: none;
  color: inherit;
}

h1, h2, h3, p, figure { margin: 0 }
h1, h2, h3 { letter-spacing: 0 }
ul, ol { margin: 0; padding: 0; list-style: none }
li { margin: 0 }
#heading { outline: none; scroll-margin-top: 100vh }

.eyebrow { color: var(--gold); font-size: 0.8rem; letter-spacing: 0.18em; text-transform: uppercase }
.lede { max-width: 44rem; color: var(--mist); font-size: 1.15rem; line-height: 1.4; text-wrap: balance }
.paper { border-radius: 3px; background: var(--paper); box-shadow: 0 4px 14px #0005; color: var(--ink) }
.good { color: var(--good) }
.bad { color: var(--bad) }

button.primary {
  height: auto;
  padding: 0.6rem 1.5rem;
  background: var(--gold);
  color: var(--ink);
  font-size: 1.1rem;
  font-weight: 700;
  white-space: normal;
}

button.primary:hover { background: #f0cd6e }
button.ghost { color: var(--paper); font-size: 1rem }
button.ghost:hover { background: #fff2 }
dialog { border: 1px solid var(--gold); background: var(--baize); color: var(--paper) }

@media (max-width: 22rem) {
  dialog { padding: 0.7rem }
}

/* Every drawing has the same pen. */
.ink { stroke: var(--ink); stroke-width: 1.8; stroke-linecap: round; stroke-linejoin: round }
.figure { display: block; width: 100%; height: auto }
.cloth { fill: var(--court) }
.skin { fill: var(--skin) }

@media (prefers-reduced-motion: reduce) {
  *, ::before, ::after { animation: none !important; transition: none !important }
}

@media print {
  body { background: none }
  body, .lede, .eyebrow { color: var(--ink) }
  main { padding-bottom: 0 }
  .paper { box-shadow: none }
  button { display: none }
}
