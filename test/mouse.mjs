#!/usr/bin/env node
// Clicks cells with Shift held, and with the middle button, which a page test doesn't have.
import { click, evaluate, expectText, openGame, resize } from "./chromium.mjs"

const tab = await openGame()
await resize(tab, 1280, 800)
await expectText(tab, ".progress small", "0 of 64 marked")
const shift = 8

// Clicks a cell of the first row, and expects the panel to say that it then has this mark.
async function expectClick(column, button, modifiers, mark) {
  const { x, y, width, height } = await evaluate(tab, "board.getBoundingClientRect().toJSON()")
  const cell = Math.min(width, height) / 10.5
  const at = { x: x + width / 2 + (column - 4.5) * cell, y: y + height / 2 - 3.5 * cell }
  for (const type of ["mousePressed", "mouseReleased"]) {
    await tab("Input.dispatchMouseEvent", { type, ...at, button, modifiers, clickCount: 1 })
  }

  await expectText(tab, ".reading", new RegExp(`^Row 1, column ${column}: ${mark}\\.`))
}

await expectClick(1, "left", shift, "clear")
await click(tab, "Dot")
await expectClick(2, "left", shift, "shaded")
await expectClick(3, "middle", 0, "blank")
await expectText(tab, ".progress small", "2 of 64 marked")
process.exit(0)
