// Drives a real Chromium on the built site, for the scripts beside it.
import { spawn, spawnSync } from "node:child_process"
import { once } from "node:events"
import fs from "node:fs"
import http from "node:http"
import os from "node:os"
import path from "node:path"
import { setTimeout as sleep } from "node:timers/promises"

const chromium = process.env.CHROME_PATH || process.env.CHROME || "chromium"
if (spawnSync(chromium, ["--version"]).error) {
  fs.writeFileSync(process.env.SKIP_FILE, "Chromium wasn't found")
  process.exit(0)
}

const types = { ".html": "text/html", ".js": "text/javascript", ".css": "text/css" }
const server = http.createServer((request, response) => {
  const { pathname } = new URL(request.url, "http://127.0.0.1")
  const file = path.join(process.env.SITE, pathname === "/" ? "index.html" : pathname)
  if (!fs.existsSync(file)) return response.writeHead(404).end()
  response.writeHead(200, { "content-type": types[path.extname(file)] ?? "image/svg+xml" })
  response.end(fs.readFileSync(file))
})
await once(server.listen(0, "127.0.0.1"), "listening")

export const profile = fs.mkdtempSync(path.join(os.tmpdir(), "pencil-"))
let browser = null

function kill() {
  if (browser) process.kill(-browser.pid, "SIGKILL")
  browser = null
}

process.on("exit", () => {
  kill()
  fs.rmSync(profile, { recursive: true, force: true, maxRetries: 10 })
})
for (const signal of ["SIGINT", "SIGTERM"]) process.on(signal, () => process.exit(1))
setTimeout(() => fail("the browser stopped answering"), 120_000)

export function fail(why) {
  console.error(why)
  process.exit(1)
}

// Starts the browser on the game, and returns a function that sends its tab a DevTools command.
export async function openGame(moreFlags = []) {
  const flags = ["--headless", "--remote-debugging-pipe", `--user-data-dir=${profile}`, ...moreFlags]
  if (process.env.STET_NO_BROWSER_SANDBOX === "1") flags.push("--no-sandbox")  // As stet does.
  const stdio = ["ignore", "ignore", "ignore", "pipe", "pipe"]
  browser = spawn(chromium, flags, { stdio, detached: true })
  const [commands, replies] = browser.stdio.slice(3)
  for (const pipe of [commands, replies]) pipe.on("error", () => {})  // Killing it breaks them.

  const waiting = []
  let unread = ""
  replies.on("data", chunk => {
    const messages = (unread + chunk).split("\0")
    unread = messages.pop()
    for (const { id, result } of messages.map(it => JSON.parse(it))) waiting[id]?.(result)
  })

  const send = (method, params, sessionId) => new Promise(resolve => {
    const id = waiting.push(resolve) - 1
    commands.write(JSON.stringify({ id, method, params, sessionId }) + "\0")
  })

  const url = `http://127.0.0.1:${server.address().port}/?seed=heron`
  const { targetId } = await send("Target.createTarget", { url })
  const { sessionId } = await send("Target.attachToTarget", { targetId, flatten: true })
  return (method, params) => send(method, params, sessionId)
}

// Kills the browser, before it would have put local storage on disk, which takes five seconds or more.
export async function crash() {
  await sleep(2500)
  await quit()
}

export async function quit() {
  const exited = once(browser, "exit")
  kill()
  await exited
}

export async function evaluate(tab, expression) {
  return (await tab("Runtime.evaluate", { expression, awaitPromise: true, returnByValue: true })).result.value
}

export function click(tab, label) {
  const button = `[...document.querySelectorAll("button")]
    .find(it => (it.ariaLabel ?? it.textContent) === "${label}")`
  return tab("Runtime.evaluate", { expression: `${button}.click()` })
}

export async function press(tab, keys) {
  for (const key of keys.split(" ")) {
    for (const type of ["keyDown", "keyUp"]) await tab("Input.dispatchKeyEvent", { type, key })
  }
}

export function resize(tab, width, height) {
  return tab("Emulation.setDeviceMetricsOverride", { width, height, deviceScaleFactor: 1, mobile: false })
}

// Sends the tab's downloads to a new folder, and returns that.
export async function catchDownloads(tab) {
  const downloadPath = fs.mkdtempSync(path.join(profile, "downloads-"))
  await tab("Page.setDownloadBehavior", { behavior: "allow", downloadPath })
  return downloadPath
}

// Waits for the first element that matches `selector` to have this text, or match this pattern.
export async function expectText(tab, selector, text) {
  const expression = `document.querySelector(${JSON.stringify(selector)})?.textContent`
  let shown
  for (let tries = 0; tries < 300; tries++) {
    shown = (await tab("Runtime.evaluate", { expression }))?.result.value
    if (text instanceof RegExp ? text.test(shown) : shown === text) return
    await sleep(100)
  }

  fail(`expected "${text}", but the page says "${shown}"`)
}
