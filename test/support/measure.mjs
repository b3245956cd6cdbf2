// This runs in the page. It gives all that's cut off, covered or out of place on the screen, and the
// size of each piece of text.
export function measure() {
  const labels = "button:not(.spot), .share, .plaque, .sash, .old-card, .worth"
  const frames = `${labels}, #purse, #stage, #checklist, #frugal, .paper, dialog`
  const faults = [], sizes = [], words = []
  const root = document.querySelector("dialog[open]") ?? document.querySelector("main")
  const all = selector => [...root.querySelectorAll(selector)]
  const box = element => element.getBoundingClientRect()
  const name = element => `"${element.textContent.slice(0, 30)}"`

  // Layout rounds to fractions of a pixel.
  const slack = 0.5
  const isWithin = (a, b) =>
    a.left >= b.left - slack && a.right <= b.right + slack && a.top >= b.top - slack && a.bottom <= b.bottom + slack
  const overlaps = (a, b) =>
    a.left < b.right - slack && b.left < a.right - slack && a.top < b.bottom - slack && b.top < a.bottom - slack

  // A word's box is that of its ink, since lines are often set closer than their font is high.
  const pen = new OffscreenCanvas(1, 1).getContext("2d")
  const texts = document.createTreeWalker(root, NodeFilter.SHOW_TEXT)
  while (texts.nextNode()) {
    const text = texts.currentNode, element = text.parentElement
    if (!text.data.trim() || element.closest(".sr-only, svg, .seal")) continue
    const style = getComputedStyle(element), size = parseFloat(style.fontSize)
    sizes.push({ text: text.data, size, mayStop: element.closest("[role=tab], #stage") !== null })
    if (!element.checkVisibility()) continue
    if (size < 9) faults.push(`"${text.data}" is too small to read`)
    pen.font = `${style.fontStyle} ${style.fontWeight} ${style.fontSize} ${style.fontFamily}`
    for (const { 0: word, index } of text.data.matchAll(/\S+/g)) {
      const range = new Range()
      range.setStart(text, index)
      range.setEnd(text, index + word.length)
      const line = range.getBoundingClientRect(), ink = pen.measureText(word)
      if (element.closest(labels) && range.getClientRects().length > 1) faults.push(`"${word}" is broken in two`)
      const baseline = line.top + ink.fontBoundingBoxAscent
      const [top, bottom] = [baseline - ink.actualBoundingBoxAscent, baseline + ink.actualBoundingBoxDescent]
      words.push({ word, element, left: line.left, right: line.right, top, bottom })
    }
  }

  const { clientWidth, clientHeight, scrollWidth } = document.documentElement
  const page = { left: 0, right: clientWidth, top: -Infinity, bottom: Infinity }
  if (scrollWidth > clientWidth) faults.push("the page is wider than the window")

  const covers = all(`${labels}, .actor .figure`).map(element => ({ element, edges: box(element) }))
  for (const it of words) {
    for (let frame = it.element.closest(frames); frame; frame = frame.parentElement.closest(frames)) {
      if (!isWithin(it, box(frame))) faults.push(`"${it.word}" leaves ${name(frame)}`)
    }

    const isFloating = word => word.element.closest(".choices") !== null
    const neighbor = words.find(other => other.element !== it.element && overlaps(it, other) && isFloating(it) === isFloating(other))
    if (neighbor) faults.push(`"${it.word}" runs over "${neighbor.word}"`)

    for (const { element, edges } of covers) {
      if (!overlaps(it, edges) || element.contains(it.element)) continue

      // A guest wears his labels, and the night's buttons float over the letters on purpose.
      const isGuest = element.matches(".figure")
      if (isGuest ? !it.element.matches(".plaque") : element.closest(".choices")) continue
      faults.push(`"${it.word}" is covered by ${isGuest ? "a guest" : name(element)}`)
    }
  }

  for (const label of all(labels)) {
    const bar = label.parentElement.closest("[role=tab], [role=tablist], #purse, #stage, dialog")
    if (!isWithin(box(label), page)) faults.push(`${name(label)} is off the screen`)
    if (bar && !label.matches(".worth, dialog *") && !isWithin(box(label), box(bar))) faults.push(`${name(label)} leaves its bar`)
  }

  for (const button of all(".choices button")) {
    if (!isWithin(box(button), { ...page, top: 0, bottom: clientHeight })) faults.push(`${name(button)} is out of sight`)
  }

  for (const tag of all(".old-card")) {
    if (all(".actor .face, .prop").some(part => overlaps(box(tag), box(part)))) faults.push(`${name(tag)} covers a face or a prop`)
  }

  return { faults, sizes }
}
