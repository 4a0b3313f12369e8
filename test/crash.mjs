#!/usr/bin/env node
// Kills a real browser soon after some marks are made, and expects them to be there when it's
// started again. A page test can't do this, since its browser never loses what it has been given.
import { crash, expectText, openGame, press } from "./chromium.mjs"

const expectMarked = (tab, count) => expectText(tab, ".progress small", `${count} of 64 marked`)

const tab = await openGame()
await expectMarked(tab, 0)
await press(tab, "ArrowRight s ArrowRight s ArrowRight d")
await expectMarked(tab, 3)
await crash()
await expectMarked(await openGame(), 3)
process.exit(0)
