#!/usr/bin/env node
// How the page looks with the browser's forced colors, judged by the pixels on the screen.
import assert from "node:assert/strict"
import { withPage } from "./helpers/browser.mjs"
import { tour } from "./helpers/tour.mjs"

// Takes a picture of the window, and gives the page some ways to read it.
async function look(page) {
  const { data } = await page.send("Page.captureScreenshot")
  await page.run(async data => {
    const bitmap = await createImageBitmap(new Blob([Uint8Array.fromBase64(data)]))
    const pen = new OffscreenCanvas(bitmap.width, bitmap.height).getContext("2d")
    pen.drawImage(bitmap, 0, 0)
    const pixels = pen.getImageData(0, 0, bitmap.width, bitmap.height).data

    window.colorAt = (x, y) => {
      const at = 4 * (Math.floor(y) * bitmap.width + Math.floor(x))
      return [...pixels.slice(at, at + 3)]
    }

    window.colorsIn = box => {
      const colors = []
      for (let y = Math.ceil(box.top); y < box.bottom - 1; y++) {
        for (let x = Math.ceil(box.left); x < box.right - 1; x++) colors.push(colorAt(x, y))
      }
      return colors
    }

    // WCAG's ratio between the lightest and the darkest of some colors.
    window.contrast = colors => {
      const linear = it => it <= 10 ? it / 3295 : ((it / 255 + 0.055) / 1.055) ** 2.4
      const lights = colors
        .map(([r, g, b]) => 0.2126 * linear(r) + 0.7152 * linear(g) + 0.0722 * linear(b) + 0.05)
        .sort((a, b) => a - b)
      return lights.at(-1) / lights[0]
    }

    window.boxesOf = (selector, within = document) =>
      [...within.querySelectorAll(selector)].map(it => it.getBoundingClientRect())
  }, data)
}

// For each row of stars, how many are solid, and so stand out from their own corners.
const solidStars = () => [...document.querySelectorAll(".stars")].map(row =>
  boxesOf("svg", row).filter(({ x, y, width, height }) =>
    contrast([colorAt(x + width / 2, y + height / 2), colorAt(x + 1, y + 1)]) >= 3
  ).length
)

// How far the heat bar is filled, and how far it should be, in whole percent.
function heatLevels() {
  const meter = document.querySelector("[role=meter]"), box = meter.getBoundingClientRect()
  const around = colorAt(box.x + box.width / 2, box.bottom + 4)
  const filled = Array.from({ length: 100 }, (_, i) =>
    contrast([colorAt(box.x + box.width * (i + 0.5) / 100, box.y + box.height / 2), around]) >= 3)
  return [filled.filter(Boolean).length, Math.floor(100 * meter.ariaValueNow / meter.ariaValueMax)]
}

// For each of the legend's words, the lanes of the track whose color it has.
const legendMatches = () => boxesOf(".legend li").map(word =>
  ["pressed", "dented", "overheated"].filter(lane => {
    const [mark] = boxesOf(`.track .${lane} rect`)
    const color = colorAt(mark.x + mark.width / 4, mark.y + mark.height / 2)
    return colorsIn(word).some(it => it.every((part, i) => Math.abs(part - color[i]) <= 16))
  }).join()
)

const nameContrast = () => contrast(colorsIn(boxesOf("[aria-current=true] .name")[0]))

// The words on show that don't stand out from what's behind them.
function faintWords() {
  const front = document.querySelector("dialog") ?? document.querySelector("main")
  const texts = document.createTreeWalker(front, NodeFilter.SHOW_TEXT), faint = []
  while (texts.nextNode()) {
    const text = texts.currentNode, range = new Range()
    range.selectNode(text)
    const [box] = range.getClientRects()
    const isOnShow = box && box.bottom < front.getBoundingClientRect().bottom
    if (isOnShow && /\w/.test(text.data) && contrast(colorsIn(box)) < 4.5) faint.push(text.data)
  }
  return faint
}

async function tryHeldPlay(page, theme) {
  await page.click("Marmalade")
  await page.holdUntil("Skip")
  await page.click("Skip")
  await look(page)
  const stars = await page.run(solidStars)
  const isNameReadable = await page.run(nameContrast) >= 4.5

  await page.click("Replay")
  await page.goTo(244)
  await look(page)
  const [heat, trueHeat] = await page.run(heatLevels)
  assert(0 < trueHeat && trueHeat < 100)
  assert.deepEqual({ theme, stars, isNameReadable, heat, legend: await page.run(legendMatches) }, {
    theme,
    stars: [0, 1, 0, 0, 0, 0, 1],
    isNameReadable: true,
    heat: trueHeat,
    legend: ["pressed", "dented", "overheated"],
  })
}

// On every screen, all words can be read, and stars and heat show what a screen reader is told.
async function tryEveryScreen(page, theme) {
  await page.run(() => {
    const customers = ["python", "giraffe", "crocodile", "dragon"]
    const scores = customers.map((name, i) => [name, { stars: i + 2, box_width: 90, dent_count: 0 }])
    localStorage.clear()
    localStorage.bests = JSON.stringify({ scores: Object.fromEntries(scores) })
  })
  await page.load()

  const faults = []
  await tour(page, "Frank", async screen => {
    await look(page)
    faults.push(...(await page.run(faintWords)).map(words => `${screen}: "${words}"`))
    if (screen == "help") return

    const labeled = await page.run(() =>
      [...document.querySelectorAll(".stars")].map(row => parseInt(row.ariaLabel)))
    if (`${await page.run(solidStars)}` != `${labeled}`) faults.push(`${screen}: stars`)
    if (await page.run(() => boxesOf("[role=meter]").length > 0)) {
      const [heat, trueHeat] = await page.run(heatLevels)
      if (heat != trueHeat) faults.push(`${screen}: heat`)
    }
  })
  assert.deepEqual({ theme, faults }, { theme, faults: [] })
}

for (const theme of ["dark", "light"]) {
  await withPage([], async page => {
    const features = [
      { name: "forced-colors", value: "active" },
      { name: "prefers-color-scheme", value: theme },
    ]
    await page.send("Emulation.setEmulatedMedia", { features })
    await tryEveryScreen(page, theme)
    await page.run(() => localStorage.clear())
    await page.load()
    await tryHeldPlay(page, theme)
  })
}
