#!/usr/bin/env node
// Every label is whole and readable, whatever font size the browser is set to. A page test can't
// change that setting, so this opens the built site in a Chromium of its own.
import { readFileSync } from "node:fs"
import { withTab } from "./support/chromium.mjs"
import { measure } from "./support/measure.mjs"

const thursday = readFileSync(new URL("support/frugal_thursday.json", import.meta.url), "utf8")
const faults = new Map()

// Each screen is tried in these windows, which are where room is shortest and most plentiful, and in
// a few more that are drawn for it.
const windows = [[360, 740], [601, 800], [961, 700], [1280, 800], [1920, 1080]]
const draws = 3

let seed = 1
const between = (low, high) => low + (seed = seed * 48271 % 2147483647) % (high - low + 1)

// Thursday with everyone moved along, so that all five wear a tag, and another guest sent away.
function rotated(steps) {
  const summit = JSON.parse(thursday)
  for (const lineup of summit.plan.lineups) {
    lineup.places = lineup.places.map(place => (place + steps) % 5)
    lineup.away = [undefined, "aubrenne", undefined, "lull", undefined][steps]
  }

  return JSON.stringify(summit)
}

await withTab(process.env.SITE, async ({ send, run, load }) => {
  await send("Emulation.setEmulatedMedia", { features: [{ name: "prefers-reduced-motion", value: "reduce" }] })

  // Presses the button or tab whose name begins with each of these in turn.
  const press = (...names) => run(async names => {
    for (const name of names) {
      const buttons = [...document.querySelectorAll("button")]
      buttons.find(button => (button.ariaLabel ?? button.textContent).startsWith(name)).click()
      await new Promise(requestAnimationFrame)
    }
  }, names)

  async function open(saved) {
    await run(saved => saved ? localStorage.setItem("summit", saved) : localStorage.clear(), saved)
    await load()

    // A scrollbar that came and went with the font would change the room that's being compared.
    await run(() => document.documentElement.style.overflowY = "scroll")
  }

  // The narrowest screen is a phone's. The others lose some of their width to a scrollbar.
  const resize = (width, height) =>
    send("Emulation.setDeviceMetricsOverride", { width, height, deviceScaleFactor: 1, mobile: width === 320 })

  async function check(scene, font, width) {
    await send("Page.setFontSizes", { fontSizes: { standard: font } })
    const found = await run(measure)
    for (const fault of found.faults) note(scene, fault, font, width)
    return found.sizes
  }

  function note(scene, fault, font, width) {
    const key = `${scene}: ${fault}`
    faults.set(key, new Set(faults.get(key)).add(`${font}px/${width}`))
  }

  async function sweep(scene) {
    await resize(320, 640)
    await check(scene, 16, 320)
    const drawn = Array.from({ length: draws }, () => [between(360, 1300), 800, between(17, 24)])
    for (const [width, height, font = 24] of [...windows, ...drawn]) {
      await resize(width, height)
      const usual = await check(scene, 16, width)
      for (const [index, { text, size, mayStop }] of (await check(scene, font, width)).entries()) {
        const growth = size / usual[index].size
        if (growth < 0.99) note(scene, `"${text}" has shrunk`, font, width)
        if (font === 24 && !mayStop && growth <= 1) note(scene, `"${text}" hasn't grown`, font, width)
      }
    }
  }

  await open(null)
  await sweep("The opening")
  await press("Receive the ambassadors", "Early", "Last")
  await press("Bows", "To the waist", "To the floor", "A nod", "An eyebrow")
  await press("Fire", "In the draft")
  await sweep("Monday, with a guest in hand")
  await press("Ask the old chamberlain")
  await sweep("The advice")
  await press("Thank him", "Start over")
  await sweep("Starting over")
  await press("Cancel", "By the fire", "Hold the ceremonies")
  await sweep("Monday night")
  await press("Send the couriers")
  await sweep("Tuesday morning")

  await open(thursday)
  await press("Toasts", "Ten minutes", "A sentence")
  await sweep("Thursday's toasts")
  await resize(1024, 768)
  await check("Thursday's toasts", 20, 1024)
  for (const steps of [1, 2, 3, 4]) {
    await open(rotated(steps))
    for (const ceremony of ["Gate", "Bows", "Fire", "Gifts", "Toasts", "Portrait"]) {
      await press(ceremony)
      await sweep(`${ceremony}, moved along by ${steps}`)
    }
  }

  const won = JSON.parse(thursday)
  await open(JSON.stringify({ ...won, phase: "night", plan: won.budgets[3].cheapest_win }))
  await sweep("Thursday night")
  await press("Sign the treaty")
  await sweep("The ending")
})

for (const [fault, where] of faults) console.log(`${fault}, at ${[...where].join(" ")}`)
process.exitCode = faults.size > 0 ? 1 : 0
