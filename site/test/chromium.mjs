// Serves the built site to Chromium, for the scripts beside this file.
import assert from "node:assert/strict"
import { spawn } from "node:child_process"
import { once } from "node:events"
import { mkdtemp, readFile, rm } from "node:fs/promises"
import { createServer } from "node:http"
import { tmpdir } from "node:os"
import { extname, join } from "node:path"

const media_types = { ".html": "text/html", ".js": "text/javascript", ".css": "text/css" }

const server = createServer(async (request, response) => {
  const path = new URL(request.url, address).pathname.replace(/\/$/, "/index.html")
  const body = await readFile(join(process.env.SITE, path)).catch(() => null)
  const type = media_types[extname(path)] ?? "application/octet-stream"
  response.writeHead(body ? 200 : 404, { "content-type": type }).end(body)
}).listen(0, "127.0.0.1")
await once(server, "listening")
const address = `http://127.0.0.1:${server.address().port}/`

// Chromium won't start as root with its sandbox on.
const profile = await mkdtemp(join(tmpdir(), "chromium-"))
const flags = ["--headless", "--remote-debugging-pipe", `--user-data-dir=${profile}`]
const chromium = spawn(
  process.env.CHROME_PATH ?? process.env.CHROME ?? "chromium",
  process.getuid() === 0 ? [...flags, "--no-sandbox"] : flags,
  { stdio: ["ignore", "ignore", "ignore", "pipe", "pipe"], timeout: 300_000 },
)
const closed = once(chromium, "close")

// Chromium's messages are JSON, each ended by a zero byte.
const waiting = []
let unread = ""
chromium.stdio[4].setEncoding("utf8").on("data", text => {
  const messages = (unread + text).split("\0")
  unread = messages.pop()
  for (const message of messages.map(line => JSON.parse(line))) waiting[message.id]?.(message)
})

async function send(method, params, sessionId) {
  const answer = new Promise(resolve => waiting.push(resolve))
  const id = waiting.length - 1
  chromium.stdio[3].write(JSON.stringify({ id, method, params, sessionId }) + "\0")
  const message = await Promise.race([answer, closed])
  assert(message.result, `${method} failed: ${JSON.stringify(message)}`)
  return message.result
}

export async function guide_of(dragon) {
  const source = await readFile(new URL(`../src/dragons/${dragon}.stet`, import.meta.url), "utf8")
  return source.match(/const guide.*= \[([^\]]*)\]/)[1].match(/\d+/g).map(Number)
}

// Opens the game in a new tab, and returns a function that sends that tab a command.
export async function open_game(dragon, cuts) {
  const saved = JSON.stringify({ chosen: dragon, cuts: { [dragon]: cuts } })
  const { targetId } = await send("Target.createTarget", { url: "about:blank" })
  const { sessionId } = await send("Target.attachToTarget", { targetId, flatten: true })
  const tab = (method, params) => send(method, params, sessionId)
  await tab("Page.enable")
  await tab("Page.addScriptToEvaluateOnNewDocument", {
    source: `localStorage.setItem("shed-in-one-piece", ${JSON.stringify(saved)})`,
  })
  await tab("Page.navigate", { url: address })
  return tab
}

export async function run_until_true(tab, expression) {
  for (let tries = 0; tries < 600; tries += 1) {
    if ((await tab("Runtime.evaluate", { expression })).result.value === true) return
    await new Promise(resolve => setTimeout(resolve, 100))
  }

  assert.fail(`this never came true: ${expression}`)
}

export async function close() {
  chromium.kill()
  await closed
  server.close()
  await rm(profile, { recursive: true, force: true, maxRetries: 5 })
}
