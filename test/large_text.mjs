#!/usr/bin/env node
// How the page fits a laptop's window when the browser's text is set to be large.
import assert from "node:assert/strict"
import { withPage } from "./helpers/browser.mjs"
import { tour } from "./helpers/tour.mjs"

// The buttons and gauges that are cut off, hidden or only reached by scrolling.
function outOfView() {
  const front = document.querySelector("dialog") ?? document
  const parts = front.querySelectorAll("button, input, .heat > *, .figures > div, .timeline > *")
  const faults = [...parts].filter(part => {
    const { left, right, top, bottom } = part.getBoundingClientRect()
    const [x, y] = [(left + right) / 2, (top + bottom) / 2]
    return [[left + 1, y], [right - 1, y], [x, top + 1], [x, bottom - 1]]
      .some(point => !part.contains(document.elementFromPoint(...point)))
  }).map(part => part.ariaLabel ?? part.textContent)

  const { scrollWidth, scrollHeight } = document.documentElement
  if (scrollWidth > innerWidth || scrollHeight > innerHeight) faults.push("the page scrolls")
  return faults
}

// Monty's play with six findings, as in site/src/layout.tests.
function saveAwkwardBest() {
  const beats = "###.####.##.##.#.#.#.#####.#.####.#######."
  const presses = [...beats].map(beat => beat.repeat(12)).join("").slice(0, 454)
  localStorage.bests = JSON.stringify({ scores: { python: { stars: 1, box_width: 70, dent_count: 108 } } })
  localStorage.recordings = JSON.stringify({ presses: { python: presses } })
}

// Laptops' windows, and the smallest in which the names show and the cards have their full size.
function windowsFor(textSize) {
  const widths = [1024, 1180, 1280, 1366, Math.ceil(73.75 * textSize)]
  const heights = [650, 800, Math.ceil(33.75 * textSize)]
  return widths.flatMap(width => heights.map(height => [width, height]))
}

async function faultsWith(page, textSize, hasTouch) {
  const rootSize = await page.run(() => getComputedStyle(document.documentElement).fontSize)
  assert.equal(rootSize, `${textSize}px`)
  await page.send("Emulation.setTouchEmulationEnabled", { enabled: hasTouch })
  await page.run(saveAwkwardBest)
  await page.load()

  const faults = []
  async function tryWindows(screen) {
    for (const [width, height] of windowsFor(textSize)) {
      await page.resize(width, height)
      const found = await page.run(outOfView)
      const where = `${textSize} px, ${hasTouch ? "touch" : "mouse"}, ${width} by ${height}, ${screen}`
      if (found.length > 0) faults.push(`${where}: ${found.join(", ")}`)
    }

    // Painting takes most of the time, so the plays have a small window.
    await page.resize(640, 480)
  }

  await page.click("Monty")
  await page.click("Replay my best")
  assert.equal(await page.run(() => document.querySelectorAll(".findings button").length), 6)
  await tryWindows("six findings")

  // Clive's review has the widest button.
  await tour(page, "Clive", tryWindows)
  return faults
}

const faults = []
for (const [textSize, hasTouch] of [[20, false], [24, false], [24, true]]) {
  await withPage([`--blink-settings=defaultFontSize=${textSize}`], async page => {
    faults.push(...await faultsWith(page, textSize, hasTouch))
  })
}

assert.deepEqual(faults, [])
