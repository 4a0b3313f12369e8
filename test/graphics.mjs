#!/usr/bin/env node
// Resets a real browser's graphics, as a driver does, and expects the page to look as it did with no
// input. A page test can't do this, since its canvases never lose what's drawn on them.
import { setTimeout as sleep } from "node:timers/promises"
import { click, evaluate, expectText, fail, openGame, press, resize } from "./chromium.mjs"
import { backupOf, previewBackup, savePicture, showMaps, takeIn } from "./maps.mjs"

// A canvas is only lost with the GPU's process if that's where it's drawn.
const onGpu = [
  "--enable-gpu", "--use-gl=angle", "--use-angle=swiftshader", "--enable-unsafe-swiftshader",
  "--ignore-gpu-blocklist", "--enable-gpu-rasterization", "--disable-gpu-process-crash-limit",
]

const tab = await openGame(onGpu)
await resize(tab, 1280, 800)

// It's a picture of the window, since a canvas that's read back is moved off the GPU.
const look = async () => (await tab("Page.captureScreenshot")).data

// The GPU doesn't always smooth an edge the same way twice, and has been seen to differ by 3 in 255.
async function areAlike(one, other) {
  const compare = async (...pngs) => {
    const [a, b] = await Promise.all(pngs.map(async png => {
      const image = await createImageBitmap(new Blob([Uint8Array.from(atob(png), it => it.charCodeAt(0))]))
      const pen = new OffscreenCanvas(image.width, image.height).getContext("2d", { willReadFrequently: true })
      pen.drawImage(image, 0, 0)
      return pen.getImageData(0, 0, image.width, image.height).data
    }))
    return a.length === b.length && a.every((value, i) => Math.abs(value - b[i]) <= 12)
  }
  return one === other || await evaluate(tab, `(${compare})("${one}", "${other}")`) === true
}

async function lookWhenStill() {
  let earlier, later = await look()
  do {
    await sleep(1000)
    ;[earlier, later] = [later, await look()]
  } while (earlier !== later)
  return later
}

// Returns once the browser can draw again, which it tells a canvas that's put in the page for that.
async function resetGraphics() {
  await evaluate(tab, `{
    const witness = document.body.appendChild(document.createElement("canvas"))
    witness.getContext("2d").fillRect(0, 0, 1, 1)
    window.restored = new Promise(done => witness.oncontextrestored = () => done(witness.remove()))
    new Promise(done => requestAnimationFrame(() => requestAnimationFrame(done)))
  }`)
  await tab("Browser.crashGpuProcess")
  await evaluate(tab, "restored")
}

async function expectRedrawn(name) {
  const [before, saved] = [await lookWhenStill(), await evaluate(tab, "JSON.stringify(localStorage)")]
  await resetGraphics()
  const began = performance.now()
  let askedAt
  do {
    askedAt = performance.now() - began
    if (askedAt > 3000) fail(`${name} doesn't look as it did, 3 seconds after a reset`)
  } while (!await areAlike(await look(), before))
  console.log(`${name} was back after ${Math.round(performance.now() - began)} ms`)
  if (await evaluate(tab, "JSON.stringify(localStorage)") !== saved) fail("a reset changed what's saved")
}

async function reloadWith(places) {
  await showMaps(tab)
  await previewBackup(tab, backupOf(places))
  await takeIn(tab, `${places.length}`)
  await tab("Page.reload")
  await expectText(tab, ".maps h2", undefined)
  await expectText(tab, ".totals dd", `${places.length}`)
}

// Between them, these have every canvas that the page draws.
await expectText(tab, ".progress small", "0 of 64 marked")
await press(tab, "ArrowRight s ArrowRight d h")
await expectRedrawn("A new player's sheet and panel")
await click(tab, "How to play")
await expectRedrawn("The help")
await click(tab, "Close")

await reloadWith([[0, 0], [1, 0], [0, 1], [-1, 0], [0, -1]])
const picture = await savePicture(tab)
await click(tab, "Show all")
await expectRedrawn("The map")
if (picture === null || !await areAlike(await savePicture(tab), picture)) fail("a reset changed the saved picture")

// Reading the board moves it off the GPU, so that only the pictures which it's drawn from are lost.
await evaluate(tab, `for (let i = 0; i < 20; i++) board.getContext("2d").getImageData(0, 0, 1, 1)`)
await click(tab, "Zoom in")
await lookWhenStill()
await click(tab, "Show all")
const before = await lookWhenStill()
await resetGraphics()
await click(tab, "Zoom out")
await click(tab, "Show all")
if (!await areAlike(await lookWhenStill(), before)) fail("the landscape is missing from a board that wasn't lost")

// A long map is painted a little at a time, so a reset can come in the middle.
await reloadWith(Array.from({ length: 100 }, (_, x) => [x, 0]).concat([[0, 1], [-1, 0], [0, -1]]))
const whole = await savePicture(tab)
const interrupted = await savePicture(tab, () => tab("Browser.crashGpuProcess"))
if (interrupted !== null && !await areAlike(interrupted, whole)) fail("a picture was saved with land missing")
process.exit(0)
