#!/usr/bin/env node
// Listens to what the built page plays through Web Audio, which a page test can't hear.
import assert from "node:assert/strict"
import { after, test } from "node:test"
import { startBrowser } from "./support/chromium.mjs"
import { levelAt, peak, pitchOf } from "./support/ear.mjs"
import { record } from "./support/studio.mjs"

// Strings, by their numbers.
const C1 = 0, D2 = 8, E3 = 16, C4 = 21, F4 = 24, A4 = 26, B5 = 34, G7 = 46

// The hall's echo is over in this many seconds, though a low string would still be ringing.
const echoTime = 3

const browser = await startBrowser(process.env.SITE)
after(() => browser.stop())

test("a plucked string sounds at its pedal's pitch, for each letter and from end to end", async () => {
  const clips = await record(browser, async harp => {
    await harp.press("x", "q", "b", "y", "c") // C♯, D♭, F♯, G♭ and B♯
    for (const string of [C1, D2, E3, F4, A4, B5, G7]) {
      await harp.pluck(string)
      await harp.listen(1)
      await harp.press("Escape")
      await harp.wait(echoTime)
    }
  }, 30)
  assert.deepEqual(clips.map(pitchOf), [25, 37, 52, 66, 69, 84, 102])
})

test("a ringing string bends with its own pedal, and with no other", async () => {
  const clips = await record(browser, async harp => {
    await harp.pluck(E3)
    for (const key of ["b", "v", "r"]) { // F♯, E♯ and E♭
      await harp.press(key)
      await harp.wait(0.5)
      await harp.listen(0.5)
    }
  })
  assert.deepEqual(clips.map(pitchOf), [52, 53, 51])
})

test("a palm stops the string under it, and lets the others ring", async () => {
  const play = damps => record(browser, async harp => {
    await harp.pluck(D2)
    await harp.pluck(C4)
    await harp.wait(0.2)
    if (damps) await harp.palm(D2)
    await harp.wait(2)
    await harp.listen(0.5)
  })
  const [free] = await play(false), [damped] = await play(true)
  assert(levelAt(damped, 38) < levelAt(free, 38) / 100)
  assert(levelAt(damped, 60) > levelAt(free, 60) * 0.99)
  assert.equal(pitchOf(damped), 60)
})

test("damping all leaves silence, even of strings plucked twice or about to sound", async () => {
  const [ringing, damped] = await record(browser, async harp => {
    await harp.sweep(C1, G7)
    await harp.listen(0.3)
    await harp.sweep(G7, C1)
    await harp.press("Escape")
    await harp.wait(echoTime)
    await harp.listen(0.5)
  })
  assert(peak(ringing) > 0.1)
  assert(peak(damped) < 1e-6, `${peak(damped)} is left`)
})

test("a faster sweep is louder", async () => {
  const play = seconds => record(browser, async harp => {
    await harp.sweep(F4, A4, { seconds })
    await harp.listen(0.5)
  })
  const [slow] = await play(0.05), [fast] = await play(0.005)
  assert(levelAt(fast, 69) > levelAt(slow, 69) * 1.2)
})

test("wild sweeps of all 47 strings don't clip", async () => {
  const clips = await record(browser, async harp => {
    for (const seconds of [0.001, 0.008, 0.016, 0.05]) {
      await harp.sweep(C1, G7, { seconds })
      await harp.listen(0.1)
      await harp.sweep(G7, C1, { seconds })
      await harp.listen(0.5)
    }
  })
  const loudest = Math.max(...clips.map(peak))
  assert(0.3 < loudest && loudest <= 1, `the peaks are ${clips.map(peak)}`)
})

test("notes that the browser held back don't burst out, and a tap turns the sound on", async () => {
  const [clip] = await record(browser, async harp => {
    await harp.holdSoundBack(true)
    await harp.sweep(D2, C4)
    await harp.waitToSee("Tap a string once")
    await harp.holdSoundBack(false)
    await harp.pluck(A4)
    await harp.listen(0.5)
  })
  assert.equal(pitchOf(clip), 69)
  for (const held of [38, 52, 60]) assert(levelAt(clip, held) < levelAt(clip, 69) / 100)
})
