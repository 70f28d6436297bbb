#!/usr/bin/env node
// No moment of any animation, on any screen of a week, makes the page wider than the screen.
import assert from "node:assert/strict"
import { close, openPhone } from "./support/chromium.mjs"

const verdicts = ["A legend", "Kept on", "Staff walk out", "Loved, but broke", "Dismissed"]

// This runs in the page. It takes the animations through their course together, a step at a time.
function widestMoment() {
  const animations = document.getAnimations()
  let widest = 0
  for (let time = 0; time <= 1500; time += 25) {
    for (const animation of animations) animation.currentTime = time
    widest = Math.max(widest, document.documentElement.scrollWidth, innerWidth)
  }

  for (const animation of animations) animation.currentTime = 0
  return { widest, names: animations.map(animation => animation.animationName) }
}

const tooWide = []
const seen = new Set()
for (const [width, height] of [[320, 568], [360, 640], [390, 844], [844, 390], [768, 1024], [1024, 768]]) {
  const phone = await openPhone(width, height)

  // The animations stand still, so that a slow machine misses none.
  await phone.send("Animation.setPlaybackRate", { playbackRate: 0 })

  async function measure(screen) {
    const { widest, names } = await phone.run(widestMoment)
    if (widest > width) tooWide.push(`${screen} is ${widest} wide at ${width}×${height}`)
    for (const name of names) seen.add(name)
  }

  await phone.playWeek(async (screen, day) => {
    if (screen !== "bench") return measure(`${screen} ${day}`)

    await phone.press("#box-3 .pack", ".cell")
    await measure(`packing ${day}`)
    await phone.press("#box-3 .reasons button", "#box-3 .rubber:enabled")
    await phone.press("#box-3 .rubber.yes", ".lid")
  })

  // The stamp's words are all that its size depends on.
  for (const verdict of verdicts) {
    await phone.run(words => { document.querySelector(".verdict").textContent = words }, verdict)
    await measure(verdict)
  }

  await phone.close()
}

await close()
assert.deepEqual(tooWide, [])
for (const name of ["land", "thump", "fall", "deliver", "pronounce"]) {
  assert([...seen].some(other => other?.includes(name)), `the animation ${name} wasn't seen`)
}
