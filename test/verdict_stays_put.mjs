#!/usr/bin/env node
// On a phone, the verdict is as wide as the screen from the moment it opens, and can't be slid.
import assert from "node:assert/strict"
import { setTimeout as sleep } from "node:timers/promises"
import { close, openPhone } from "./support/chromium.mjs"

const pageWidth = () => Math.max(document.documentElement.scrollWidth, innerWidth)

for (const [width, height] of [[360, 640], [390, 844], [844, 390]]) {
  const phone = await openPhone(width, height)
  await phone.playWeek()
  assert.equal(await phone.run(pageWidth), width, "the page's width as the verdict opens")
  await sleep(5000)
  assert.equal(await phone.run(pageWidth), width, "the page's width five seconds later")

  for (let x = 300; x >= 60; x -= 20) {
    const type = x === 300 ? "touchStart" : "touchMove"
    await phone.send("Input.dispatchTouchEvent", { type, touchPoints: [{ x, y: 220 }] })
  }

  await phone.send("Input.dispatchTouchEvent", { type: "touchEnd", touchPoints: [] })
  assert.equal(await phone.run(() => visualViewport.pageLeft), 0, "how far a swipe slid the page")
  await phone.close()
}

await close()
