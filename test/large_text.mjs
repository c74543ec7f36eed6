#!/usr/bin/env node
// How the page fits a laptop's window when the browser's text is set to be large.
import assert from "node:assert/strict"
import { withPage } from "./helpers/browser.mjs"

// The buttons and gauges that are cut off, hidden or only reached by scrolling.
function outOfView() {
  const front = document.querySelector("dialog") ?? document
  const parts = front.querySelectorAll("button, input, .heat > *, .figures > div, .timeline > *")
  const faults = [...parts].filter(part => {
    const { left, right, top, bottom } = part.getBoundingClientRect()
    const [x, y] = [(left + right) / 2, (top + bottom) / 2]
    return [[left + 1, y], [right - 1, y], [x, top + 1], [x, bottom - 1]]
      .some(point => !part.contains(document.elementFromPoint(...point)))
  }).map(part => part.ariaLabel ?? part.textContent)

  const { scrollWidth, scrollHeight } = document.documentElement
  if (scrollWidth > innerWidth || scrollHeight > innerHeight) faults.push("the page scrolls")
  return faults
}

const faults = []
for (const textSize of [20, 24]) {
  await withPage([`--blink-settings=defaultFontSize=${textSize}`], async page => {
    const rootSize = await page.run(() => getComputedStyle(document.documentElement).fontSize)
    assert.equal(rootSize, `${textSize}px`)
    for (const [width, height] of [[1280, 800], [1366, 650], [1024, 650]]) {
      await page.resize(width, height)
      const found = await page.run(outOfView)
      if (found.length > 0) faults.push(`${textSize} px, ${width} by ${height}: ${found.join(", ")}`)
    }
  })
}

assert.deepEqual(faults, [])
