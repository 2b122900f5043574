#!/usr/bin/env node
// Zooms under a still pointer in Chromium, since a page test's wheel only turns at a picture's middle.
import assert from "node:assert/strict"
import { close, guide_of, open_game, run_until_true } from "./chromium.mjs"

async function open_pip(cuts) {
  const tab = await open_game("pip", cuts)
  const screen = { width: 1280, height: 800, deviceScaleFactor: 1, mobile: false }
  await tab("Emulation.setDeviceMetricsOverride", screen)
  await run_until_true(tab, `document.querySelector("#stage")?.width === 806`)
  return tab
}

// Lets the page draw, and then returns the value of an expression.
async function read(tab, expression) {
  const frames = "for (let i = 0; i < 4; i += 1) await new Promise(requestAnimationFrame)"
  const { result } = await tab("Runtime.evaluate", {
    expression: `(async () => { ${frames}; return ${expression} })()`,
    awaitPromise: true,
    returnByValue: true,
  })
  return result.value
}

const mouse = (tab, type, [x, y], more) => tab("Input.dispatchMouseEvent", { type, x, y, ...more })
const forecast = `document.querySelector(".forecast")?.textContent ?? ""`
const shown = `JSON.stringify([
  ${forecast},
  document.querySelector(".advice").textContent,
  [...document.querySelectorAll("canvas")].map(canvas => canvas.toDataURL()),
])`

// Points at a spot and scrolls in three notches. What's shown then must be just what's shown after
// the pointer has gone away and come back. Returns the forecast.
async function zoom_at(tab, spot) {
  await mouse(tab, "mouseMoved", spot)
  for (let notch = 0; notch < 3; notch += 1) {
    await mouse(tab, "mouseWheel", spot, { deltaX: 0, deltaY: -100 })
    await read(tab, "null")
  }

  const [words, zoomed] = [await read(tab, forecast), await read(tab, shown)]
  await mouse(tab, "mouseMoved", [300, 20])
  await read(tab, "null")
  await mouse(tab, "mouseMoved", spot)
  assert(zoomed === (await read(tab, shown)), `what's shown at ${spot} was stale`)
  return words
}

try {
  for (const [spot, seam] of [[[520, 390], 33], [[560, 450], 36]]) {
    const tab = await open_pip([])
    assert.equal(await zoom_at(tab, spot), "Split")
    for (const type of ["mousePressed", "mouseReleased"]) {
      await mouse(tab, type, spot, { button: "left", clickCount: 1 })
    }

    const saved = await read(tab, `localStorage.getItem("shed-in-one-piece")`)
    assert.deepEqual(JSON.parse(saved).cuts.pip, [seam])
  }

  // These spots are on the rug, along a line that crosses its outline several times.
  for (let x = 860; x < 1260; x += 50) {
    await zoom_at(await open_pip(await guide_of("pip")), [x, 400])
  }
} finally {
  await close()
}
