// Works the Maps dialog, for the scripts beside it.
import fs from "node:fs"
import path from "node:path"
import { setTimeout as sleep } from "node:timers/promises"
import { catchDownloads, click, evaluate, expectText, profile } from "./chromium.mjs"

export async function showMaps(tab) {
  await click(tab, "Maps")
  await expectText(tab, ".backups h3", "Backups")
}

// A backup that's written by hand, in which these places of heron are finished.
export function backupOf(places, latest = [0, 0]) {
  const place = ([x, y]) => ({ x, y })
  const finished = places.map(it => [place(it), "2027-01-01"])
  const heron = { seed: "heron", finished, drafts: [], latest: place(latest) }
  return JSON.stringify({ format: "endless-pencil-puzzle-backup", version: 1, journeys: { heron } })
}

// Opens a backup in Maps, and waits for its preview.
export async function previewBackup(tab, backup) {
  const file = path.join(profile, "backup.json")
  fs.writeFileSync(file, backup)
  const field = await tab("Runtime.evaluate", { expression: `document.querySelector("[type=file]")` })
  await tab("DOM.setFileInputFiles", { files: [file], objectId: field.result.objectId })
  await expectText(tab, ".preview h2", "This backup")
}

// Takes in the backup that's previewed, and waits for the panel to count this many districts.
export async function takeIn(tab, districts) {
  await click(tab, "Take it in")
  await expectText(tab, ".totals dd", districts)
}

// Gives the picture in base 64, or null if the page says that it couldn't make one.
export async function savePicture(tab, meanwhile = async () => {}) {
  const downloads = await catchDownloads(tab)
  await showMaps(tab)
  await click(tab, "Save a picture")
  await meanwhile()
  const file = path.join(downloads, "endless-pencil-puzzle.png")
  const isRefused = () => evaluate(tab, `document.body.textContent.includes("couldn't make the picture")`)
  while (!fs.existsSync(file) && !await isRefused()) await sleep(100)
  await click(tab, "Close")
  return fs.existsSync(file) ? fs.readFileSync(file, "base64") : null
}
