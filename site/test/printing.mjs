#!/usr/bin/env node
// Prints the built page to PDF in Chromium, since a page test can't see where the pages break.
import assert from "node:assert/strict"
import { spawn } from "node:child_process"
import { once } from "node:events"
import { mkdtemp, readFile, rm } from "node:fs/promises"
import { createServer } from "node:http"
import { tmpdir } from "node:os"
import { extname, join } from "node:path"
import { inflateSync } from "node:zlib"

const papers = { A4: [210, 297], Letter: [215.9, 279.4] }
const media_types = { ".html": "text/html", ".js": "text/javascript", ".css": "text/css" }

const server = createServer(async (request, response) => {
  const path = new URL(request.url, address).pathname.replace(/\/$/, "/index.html")
  const body = await readFile(join(process.env.SITE, path)).catch(() => null)
  const type = media_types[extname(path)] ?? "application/octet-stream"
  response.writeHead(body ? 200 : 404, { "content-type": type }).end(body)
}).listen(0, "127.0.0.1")
await once(server, "listening")
const address = `http://127.0.0.1:${server.address().port}/`

// Chromium won't start as root with its sandbox on.
const profile = await mkdtemp(join(tmpdir(), "printing-"))
const flags = ["--headless", "--remote-debugging-pipe", `--user-data-dir=${profile}`]
const chromium = spawn(
  process.env.CHROME_PATH ?? process.env.CHROME ?? "chromium",
  process.getuid() === 0 ? [...flags, "--no-sandbox"] : flags,
  { stdio: ["ignore", "ignore", "ignore", "pipe", "pipe"], timeout: 300_000 },
)
const closed = once(chromium, "close")

// Chromium's messages are JSON, each ended by a zero byte.
const waiting = []
let unread = ""
chromium.stdio[4].setEncoding("utf8").on("data", text => {
  const messages = (unread + text).split("\0")
  unread = messages.pop()
  for (const message of messages.map(line => JSON.parse(line))) waiting[message.id]?.(message)
})

async function send(method, params, sessionId) {
  const answer = new Promise(resolve => waiting.push(resolve))
  const id = waiting.length - 1
  chromium.stdio[3].write(JSON.stringify({ id, method, params, sessionId }) + "\0")
  const message = await Promise.race([answer, closed])
  assert(message.result, `${method} failed: ${JSON.stringify(message)}`)
  return message.result
}

// Opens the print dialog of a dragon's guide, in a new tab.
async function open_printout(dragon) {
  const source = await readFile(new URL(`../src/dragons/${dragon}.stet`, import.meta.url), "utf8")
  const guide = source.match(/const guide.*= \[([^\]]*)\]/)[1].match(/\d+/g).map(Number)
  const saved = JSON.stringify({ chosen: dragon, cuts: { [dragon]: guide } })
  const { targetId } = await send("Target.createTarget", { url: "about:blank" })
  const { sessionId } = await send("Target.attachToTarget", { targetId, flatten: true })
  const tab = (method, params) => send(method, params, sessionId)
  await tab("Page.enable")
  await tab("Page.addScriptToEvaluateOnNewDocument", {
    source: `localStorage.setItem("shed-in-one-piece", ${JSON.stringify(saved)})`,
  })
  await tab("Page.navigate", { url: address })
  await run_until_true(tab, `
    document.querySelector(".advice .primary")?.click()
    document.querySelector(".sheets") !== null
  `)
  return tab
}

async function choose_size(tab, spread) {
  await run_until_true(tab, `
    document.querySelector("select").value = ${spread}
    document.querySelector("select").dispatchEvent(new Event("input", { bubbles: true }))
    document.querySelectorAll(".sheets svg").length === ${spread * spread}
  `)
}

async function run_until_true(tab, expression) {
  for (let tries = 0; tries < 600; tries += 1) {
    if ((await tab("Runtime.evaluate", { expression })).result.value === true) return
    await new Promise(resolve => setTimeout(resolve, 100))
  }

  assert.fail(`this never came true: ${expression}`)
}

async function print(tab, paper, landscape) {
  const [paperWidth, paperHeight] = papers[paper].map(millimeters => millimeters / 25.4)
  const { data } = await tab("Page.printToPDF", { paperWidth, paperHeight, landscape })
  return Buffer.from(data, "base64").toString("latin1")
}

// Chromium lays a PDF out at 300 dots to the inch, and sets a scale before each thing that it draws.
// This counts the pages on which a unit of a drawing is so many millimeters long.
function count_drawn_at(pdf, millimeters) {
  const is_true = ([, scale]) => Math.abs((scale * 25.4) / 300 / millimeters - 1) < 0.001
  return [...pdf.matchAll(/\/FlateDecode\n\/Length \d+>> stream\n(.*?)\nendstream/gs)]
    .map(([, packed]) => inflateSync(Buffer.from(packed, "latin1")).toString("latin1"))
    .filter(content => [...content.matchAll(/^([\d.]+) 0 0 \1 \S+ \S+ cm$/gm)].some(is_true)).length
}

try {
  for (const dragon of ["pip", "juniper", "thistle"]) {
    const tab = await open_printout(dragon)
    for (const spread of [1, 2]) {
      await choose_size(tab, spread)
      for (const paper in papers) {
        for (const landscape of [false, true]) {
          const pdf = await print(tab, paper, landscape)
          const which = JSON.stringify({ dragon, spread, paper, landscape })
          assert.equal(pdf.match(/\/Type \/Page\b/g).length, spread * spread, `pages of ${which}`)
          assert.equal(count_drawn_at(pdf, spread), spread * spread, `true sheets of ${which}`)
        }
      }
    }
  }
} finally {
  chromium.kill()
  await closed
  server.close()
  await rm(profile, { recursive: true, force: true, maxRetries: 5 })
}
