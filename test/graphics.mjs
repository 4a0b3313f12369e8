#!/usr/bin/env node
// Resets a real browser's graphics, as a driver does, and expects the page to look as it did with no
// input. A page test can't do this, since its canvases never lose what's drawn on them.
import fs from "node:fs"
import path from "node:path"
import { setTimeout as sleep } from "node:timers/promises"
import { click, expectText, fail, openGame, profile } from "./chromium.mjs"

// A canvas is only lost with the GPU's process if that's where it's drawn.
const onGpu = [
  "--enable-gpu", "--use-gl=angle", "--use-angle=swiftshader", "--enable-unsafe-swiftshader",
  "--ignore-gpu-blocklist", "--enable-gpu-rasterization", "--disable-gpu-process-crash-limit",
]

const tab = await openGame(onGpu)
await tab("Emulation.setDeviceMetricsOverride", { width: 1280, height: 800, deviceScaleFactor: 1, mobile: false })

async function evaluate(expression) {
  return (await tab("Runtime.evaluate", { expression, awaitPromise: true, returnByValue: true })).result.value
}

// It's a picture of the window, since a canvas that's read back is moved off the GPU.
const look = async () => (await tab("Page.captureScreenshot")).data

async function lookWhenStill() {
  let earlier, later = await look()
  do {
    await sleep(1000)
    ;[earlier, later] = [later, await look()]
  } while (earlier !== later)
  return later
}

// Returns once the browser can draw again.
async function resetGraphics() {
  await evaluate(`window.restored = new Promise(done => {
    document.querySelector("#board").addEventListener("contextrestored", () => done())
  }), null`)
  await tab("Browser.crashGpuProcess")
  await evaluate("restored")
}

async function expectRedrawn(name) {
  const [before, saved] = [await lookWhenStill(), await evaluate("JSON.stringify(localStorage)")]
  await resetGraphics()
  const began = performance.now()
  let askedAt
  do {
    askedAt = performance.now() - began
    if (askedAt > 3000) fail(`${name} doesn't look as it did, 3 seconds after a reset`)
  } while (await look() !== before)
  console.log(`${name} was back after ${Math.round(askedAt)} ms`)
  if (await evaluate("JSON.stringify(localStorage)") !== saved) fail("a reset changed what's saved")
}

async function takeIn(places) {
  const finished = places.map(([x, y]) => [{ x, y }, "2027-01-01"])
  const heron = { seed: "heron", finished, drafts: [], latest: { x: 0, y: 0 } }
  const file = path.join(profile, "backup.json")
  fs.writeFileSync(file, JSON.stringify({ format: "endless-pencil-puzzle-backup", version: 1, journeys: { heron } }))
  await click(tab, "Maps")
  await expectText(tab, ".backups h3", "Backups")
  const field = await tab("Runtime.evaluate", { expression: `document.querySelector("[type=file]")` })
  await tab("DOM.setFileInputFiles", { files: [file], objectId: field.result.objectId })
  await expectText(tab, ".preview h2", "This backup")
  await click(tab, "Take it in")
  await expectText(tab, ".totals dd", `${places.length}`)
  await tab("Page.reload")
  await expectText(tab, ".maps h2", undefined)
  await expectText(tab, ".totals dd", `${places.length}`)
}

await expectText(tab, ".progress small", "0 of 64 marked")
await takeIn([[0, 0], [1, 0], [0, 1], [-1, 0], [0, -1]])
await click(tab, "Show all")
await expectRedrawn("The map")
process.exit(0)
