/* The night's letters are too long to leave a corner free for the buttons, as the morning's do, so
   in a wide window the buttons get a margin of their own. Each rule names its tag, so as to outweigh
   the one in stationery.css. */
@media (min-width: 900px) {
  footer.way-on { flex-direction: column; align-items: stretch; width: 11rem; margin-top: -2.8rem }
  footer.way-on button { padding-inline: 0.5rem }

  /* That's the buttons' width and a gap. The heading keeps out too, to be centered over the letters. */
  :is(header, div).beside-buttons { margin-right: 12.2rem }

  /* Three to a row if they fit, with the two gaps between them and a little to spare. */
  article.dispatch { flex-basis: max(19.5rem, (100% - 2.9rem) / 3) }
}
