#!/usr/bin/env node
// Takes a backup of 101 by 101 districts into a real browser, against the clock. Then it kills the
// browser, and expects a backup that's saved afterward to be the same file.
import fs from "node:fs"
import path from "node:path"
import { setTimeout as sleep } from "node:timers/promises"
import { click, crash, expectText, fail, openGame, profile } from "./chromium.mjs"

const finished = []
for (let y = -50; y <= 50; y++) {
  for (let x = -50; x <= 50; x++) finished.push([{ x, y }, "2027-01-01"])
}

const heron = { seed: "heron", finished, drafts: [], latest: { x: 50, y: 50 } }
const backup = JSON.stringify({ format: "endless-pencil-puzzle-backup", version: 1, journeys: { heron } })
const file = path.join(profile, "vast.json")
fs.writeFileSync(file, backup)

// The time runs until what the step changed has been painted.
async function timed(tab, name, step) {
  const began = performance.now()
  await step()
  const expression = "new Promise(done => requestAnimationFrame(() => requestAnimationFrame(done)))"
  await tab("Runtime.evaluate", { expression, awaitPromise: true })
  const ms = Math.round(performance.now() - began)
  console.log(`${name} took ${ms} ms`)
  if (ms >= 3000) fail("that should be under 3 seconds")
}

let tab = await openGame()
await expectText(tab, ".progress small", "0 of 64 marked")
await click(tab, "Maps")
await expectText(tab, ".backups h3", "Backups")
const field = await tab("Runtime.evaluate", { expression: `document.querySelector("[type=file]")` })
await timed(tab, "The preview", async () => {
  await tab("DOM.setFileInputFiles", { files: [file], objectId: field.result.objectId })
  await expectText(tab, ".arrivals p", "10,201 new districts, and 0 sheets would change.")
})
await timed(tab, "Taking it in", async () => {
  await click(tab, "Take it in")
  await expectText(tab, ".totals dd", "10,201")
})

await crash()
tab = await openGame()
await expectText(tab, ".totals dd", "10,201")

const downloads = fs.mkdtempSync(path.join(profile, "downloads-"))
await tab("Page.setDownloadBehavior", { behavior: "allow", downloadPath: downloads })
await click(tab, "Maps")
await expectText(tab, ".backups h3", "Backups")
await click(tab, "Save a backup")
const downloaded = () => fs.readdirSync(downloads).find(name => name.endsWith(".json"))
while (!downloaded()) await sleep(100)
if (fs.readFileSync(path.join(downloads, downloaded()), "utf8") !== backup) {
  fail("the backup that was saved isn't the one that was taken in")
}

process.exit(0)
