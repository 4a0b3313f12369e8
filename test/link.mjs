#!/usr/bin/env node
// Has a real browser refuse to copy a map's link, and expects Maps to show it. A page test can't do
// this, since its clipboard never refuses.
import { setTimeout as sleep } from "node:timers/promises"
import { click, evaluate, expectText, fail, openGame, resize } from "./chromium.mjs"
import { showMaps } from "./maps.mjs"

const tab = await openGame()
await expectText(tab, ".progress small", "0 of 64 marked")
await resize(tab, 320, 400)
const origin = await evaluate(tab, "location.origin")

for (const seed of ["heron", "amber-otter", "amber\u00a0otter 42", "é".repeat(30)]) {
  const link = `${origin}/?seed=${encodeURIComponent(seed)}`
  await evaluate(tab, "document.body.replaceChildren()")
  await tab("Page.navigate", { url: link })
  await expectText(tab, ".progress small", "0 of 64 marked")
  await evaluate(tab, `navigator.clipboard.writeText = () => Promise.reject(new DOMException("", "NotAllowedError"))`)
  await showMaps(tab)
  await expectText(tab, ".maps .seed", seed)
  await click(tab, "Copy a link")
  await expectText(tab, ".address", link)
  if (await evaluate(tab, "getSelection().toString()") !== link) fail("the link isn't selected")
  const isWhole = `[".maps", ".address"].map(it => document.querySelector(it))
    .every(it => it.scrollWidth <= it.clientWidth)`
  if (!await evaluate(tab, isWhole)) fail("the link is cut off")

  // A toast would have gone by now.
  if (seed === "heron") await sleep(6000)
  await expectText(tab, ".address", link)
  await click(tab, "Close")
  await expectText(tab, ".maps", undefined)
  await showMaps(tab)
  await expectText(tab, ".maps .seed", seed)
  await expectText(tab, ".address", undefined)
}

// The link that's shown is always this map's, even if Back changes the map behind the dialog.
await click(tab, "Surprise me")
await expectText(tab, ".maps", undefined)
await showMaps(tab)
await click(tab, "Copy a link")
await expectText(tab, ".address", await evaluate(tab, "location.href"))
await evaluate(tab, "history.back()")
await expectText(tab, ".address", `${origin}/?seed=${encodeURIComponent("é".repeat(30))}`)
process.exit(0)
