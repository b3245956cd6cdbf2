#!/usr/bin/env node
// Every label is whole and readable, whatever font size the browser is set to. A page test can't
// change that setting, so this opens the built site in a Chromium of its own.
import { readFileSync } from "node:fs"
import { withTab } from "./support/chromium.mjs"
import { measure } from "./support/measure.mjs"

const thursday = readFileSync(new URL("support/frugal_thursday.json", import.meta.url), "utf8")
const faults = new Map()

await withTab(process.env.SITE, async ({ send, run, load }) => {
  await send("Emulation.setEmulatedMedia", { features: [{ name: "prefers-reduced-motion", value: "reduce" }] })

  // Presses the button or tab whose name begins with each of these in turn.
  const press = (...names) => run(async names => {
    for (const name of names) {
      const buttons = [...document.querySelectorAll("button")]
      buttons.find(button => (button.ariaLabel ?? button.textContent).startsWith(name)).click()
      await new Promise(requestAnimationFrame)
    }
  }, names)

  async function open(saved) {
    await run(saved => saved ? localStorage.setItem("summit", saved) : localStorage.clear(), saved)
    await load()
  }

  async function check(scene, font, width, height) {
    await send("Page.setFontSizes", { fontSizes: { standard: font } })
    await send("Emulation.setDeviceMetricsOverride", { width, height, deviceScaleFactor: 1, mobile: false })
    await send("Emulation.setScrollbarsHidden", { hidden: width < 600 })
    const found = await run(measure)
    for (const fault of found.faults) note(scene, fault, font, width)
    return found.sizes
  }

  function note(scene, fault, font, width) {
    const key = `${scene}: ${fault}`
    faults.set(key, new Set(faults.get(key)).add(`${font}px/${width}`))
  }

  await open(thursday)
  await press("Toasts", "Ten minutes", "A sentence")
  for (const [font, width, height] of [[24, 1280, 800], [24, 360, 740], [20, 1024, 768]]) {
    await check("Thursday's toasts", font, width, height)
  }

  await open(null)
  await press("Receive the ambassadors", "Early", "Last")
  await press("Bows", "To the waist", "To the floor", "A nod", "An eyebrow")
  await press("Fire", "In the draft", "By the fire")
  await check("Monday's fire", 16, 320, 640)
  await press("Hold the ceremonies")
  await check("Monday night", 16, 320, 640)
})

for (const [fault, where] of faults) console.log(`${fault}, at ${[...where].join(" ")}`)
process.exitCode = faults.size > 0 ? 1 : 0
