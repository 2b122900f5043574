#!/usr/bin/env node
// Prints the built page to PDF in Chromium, since a page test can't see where the pages break.
import assert from "node:assert/strict"
import { inflateSync } from "node:zlib"
import { close, guide_of, open_game, run_until_true } from "./chromium.mjs"

const papers = { A4: [210, 297], Letter: [215.9, 279.4] }

// Opens the print dialog of a dragon's guide, in a new tab.
async function open_printout(dragon) {
  const tab = await open_game(dragon, await guide_of(dragon))
  await run_until_true(tab, `
    document.querySelector(".advice .primary")?.click()
    document.querySelector(".sheets") !== null
  `)
  return tab
}

async function choose_size(tab, spread) {
  await run_until_true(tab, `
    document.querySelector("select").value = ${spread}
    document.querySelector("select").dispatchEvent(new Event("input", { bubbles: true }))
    document.querySelectorAll(".sheets svg").length === ${spread * spread}
  `)
}

async function print(tab, paper, landscape) {
  const [paperWidth, paperHeight] = papers[paper].map(millimeters => millimeters / 25.4)
  const { data } = await tab("Page.printToPDF", { paperWidth, paperHeight, landscape })
  return Buffer.from(data, "base64").toString("latin1")
}

// Chromium lays a PDF out at 300 dots to the inch, and sets a scale before each thing that it draws.
// This counts the pages on which a unit of a drawing is so many millimeters long.
function count_drawn_at(pdf, millimeters) {
  const is_true = ([, scale]) => Math.abs((scale * 25.4) / 300 / millimeters - 1) < 0.001
  return [...pdf.matchAll(/\/FlateDecode\n\/Length \d+>> stream\n(.*?)\nendstream/gs)]
    .map(([, packed]) => inflateSync(Buffer.from(packed, "latin1")).toString("latin1"))
    .filter(content => [...content.matchAll(/^([\d.]+) 0 0 \1 \S+ \S+ cm$/gm)].some(is_true)).length
}

try {
  for (const dragon of ["pip", "juniper", "thistle"]) {
    const tab = await open_printout(dragon)
    for (const spread of [1, 2]) {
      await choose_size(tab, spread)
      for (const paper in papers) {
        for (const landscape of [false, true]) {
          const pdf = await print(tab, paper, landscape)
          const which = JSON.stringify({ dragon, spread, paper, landscape })
          assert.equal(pdf.match(/\/Type \/Page\b/g).length, spread * spread, `pages of ${which}`)
          assert.equal(count_drawn_at(pdf, spread), spread * spread, `true sheets of ${which}`)
        }
      }
    }
  }
} finally {
  await close()
}
