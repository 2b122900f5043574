#!/usr/bin/env node
// Plays past the limit of Undo in Chromium, since a page test takes minutes over 2,000 keys.
import assert from "node:assert/strict"
import { close, open_game, run_until_true } from "./chromium.mjs"

// This runs in the page. It cuts 3, snips 45 a thousand times, and then undoes all that it can.
async function play() {
  async function press(key, times, more) {
    for (let time = 0; time < times; time += 1) {
      const event = new KeyboardEvent("keydown", { key, bubbles: true, ...more })
      document.querySelector("#stage").dispatchEvent(event)
      await scheduler.yield()
    }
  }

  await press("n", 4)
  await press("x", 1)
  await press("n", 42)
  await press("x", 1000)

  const cuts = () => JSON.parse(localStorage.getItem("shed-in-one-piece")).cuts.pip
  const mod = navigator.platform.startsWith("Mac") ? { metaKey: true } : { ctrlKey: true }
  const undone_to = []
  while (!document.querySelector("[aria-label=Undo]").disabled && undone_to.length < 2000) {
    await press("z", 1, mod)
    undone_to.push(cuts())
  }

  return undone_to
}

try {
  const tab = await open_game("pip", [])
  await run_until_true(tab, `document.querySelector("#stage") !== null`)
  const how = { awaitPromise: true, returnByValue: true }
  const { result } = await tab("Runtime.evaluate", { expression: `(${play})()`, ...how })
  assert.deepEqual(result.value, Array.from({ length: 1000 }, (_, i) => (i % 2 ? [3] : [3, 45])))
} finally {
  await close()
}
