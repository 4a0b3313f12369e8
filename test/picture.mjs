#!/usr/bin/env node
// Saves pictures of long maps, whose districts shrink so that they're at most 4,000 pixels wide. A
// page test can't wait for one, since its clock runs ahead while the browser makes the file.
import { click, expectText, fail, openGame, resize } from "./chromium.mjs"
import { backupOf, previewBackup, savePicture, showMaps, takeIn } from "./maps.mjs"

const tab = await openGame()
await resize(tab, 1280, 800)
await expectText(tab, ".progress small", "0 of 64 marked")
for (const [east, expected] of [[8, "3780 by 580"], [9, "4000 by 562"], [99, "3980 by 218"]]) {
  await showMaps(tab)
  await previewBackup(tab, backupOf(Array.from({ length: east + 1 }, (_, x) => [x, 0])))
  await takeIn(tab, `${east + 1}`)
  await click(tab, "Close")
  await expectText(tab, ".maps", undefined)
  const png = Buffer.from(await savePicture(tab) ?? fail("the picture was refused"), "base64")

  // A PNG's width and height follow its first 16 bytes.
  const size = `${png.readUInt32BE(16)} by ${png.readUInt32BE(20)}`
  if (size !== expected) fail(`with ${east} districts due east, it's ${size}, and not ${expected}`)
}

process.exit(0)
