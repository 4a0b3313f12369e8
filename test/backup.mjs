#!/usr/bin/env node
// Takes a backup of 101 by 101 districts into a real browser, against the clock. Then it kills the
// browser, and expects a backup that's saved afterward to be the same file.
import fs from "node:fs"
import path from "node:path"
import { setTimeout as sleep } from "node:timers/promises"
import { catchDownloads, click, crash, expectText, fail, openGame } from "./chromium.mjs"
import { backupOf, previewBackup, showMaps, takeIn } from "./maps.mjs"

const places = []
for (let y = -50; y <= 50; y++) {
  for (let x = -50; x <= 50; x++) places.push([x, y])
}

const backup = backupOf(places, [50, 50])

// The time runs until what the step changed has been painted.
async function timed(tab, name, step) {
  const began = performance.now()
  await step()
  const expression = "new Promise(done => requestAnimationFrame(() => requestAnimationFrame(done)))"
  await tab("Runtime.evaluate", { expression, awaitPromise: true })
  const ms = Math.round(performance.now() - began)
  console.log(`${name} took ${ms} ms`)
  if (ms >= 3000) fail("that should be under 3 seconds")
}

let tab = await openGame()
await expectText(tab, ".progress small", "0 of 64 marked")
await showMaps(tab)
await timed(tab, "The preview", async () => {
  await previewBackup(tab, backup)
  await expectText(tab, ".arrivals p", "10,201 new districts, and 0 sheets would change.")
})
await timed(tab, "Taking it in", () => takeIn(tab, "10,201"))

await crash()
tab = await openGame()
await expectText(tab, ".totals dd", "10,201")

const downloads = await catchDownloads(tab)
await showMaps(tab)
await click(tab, "Save a backup")
const downloaded = () => fs.readdirSync(downloads).find(name => name.endsWith(".json"))
while (!downloaded()) await sleep(100)
if (fs.readFileSync(path.join(downloads, downloaded()), "utf8") !== backup) {
  fail("the backup that was saved isn't the one that was taken in")
}

process.exit(0)
