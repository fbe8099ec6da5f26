#!/usr/bin/env node
// Tries the built page against what a real browser does and a page test doesn't.
import assert from "node:assert/strict"
import { afterEach, beforeEach, test } from "node:test"
import { setTimeout as sleep } from "node:timers/promises"
import { startBrowser } from "./support/chromium.mjs"

// Each test has a browser of its own, so that it begins with a first visit.
let browser
beforeEach(async () => { browser = await startBrowser(process.env.SITE) })
afterEach(() => browser.stop())

test("a kept tuning outlasts a crash of the browser", async () => {
  const tab = await browser.openTab()
  await tab.run(() => {
    [...document.querySelectorAll("button")].find(button => button.innerText.includes("Keep")).click()
  })

  // Chromium waits for longer than this before it writes plain local storage to the disk.
  await sleep(3000)
  await browser.crashAndRestart()
  const reopened = await browser.openTab()
  await reopened.waitUntil(() => document.querySelectorAll(".kept").length === 5)
  await reopened.close()
})

// What each keyboard types for the pedals' 21 keys, and then for the third card's and the sweep's.
const keyboards = [
  { name: "an American keyboard", types: "qazwsxedcrfvtgbyhnujm3." },
  { name: "Caps Lock", types: "QAZWSXEDCRFVTGBYHNUJM3." },
  { name: "Shift", types: "QAZWSXEDCRFVTGBYHNUJM#>", modifiers: 8 },
  { name: "a Russian keyboard", types: "йфяцычувскамепинртгоь3ю" },
  { name: "a Greek keyboard", types: ";αζςσχεδψρφωτγβυηνθξμ3." },
]
const places = [...[..."QAZWSXEDCRFVTGBYHNUJM"].map(letter => `Key${letter}`), "Digit3", "Period"]

for (const { name, types, modifiers } of keyboards) {
  test(`the keys play the harp with ${name}`, async () => {
    const tab = await browser.openTab()
    async function press(i) {
      for (const type of ["keyDown", "keyUp"]) {
        await tab.send("Input.dispatchKeyEvent", { type, key: types[i], code: places[i], modifiers })
      }
    }

    for (let i = 0; i < 21; i++) {
      await press(i)
      const pedal = Math.floor(i / 3)
      const shown = await tab.run(pedal => document.querySelectorAll(".tread")[pedal].innerText, pedal)
      assert.equal(shown, "DCBEFGA"[pedal] + "♭♮♯"[i % 3])
    }

    await press(22)
    await tab.waitUntil(() => document.querySelector(".ringing") !== null)
    await press(21)
    await tab.waitToSee("Every string belongs to Cdim7")
    await tab.close()
  })
}

test("on a touch screen, the first tap on a string turns the sound on", async () => {
  const tab = await browser.openTab(() => {
    window.AudioContext = class extends AudioContext {
      constructor() {
        super()
        window.audio = this
      }
    }
  })
  await tab.send("Emulation.setTouchEmulationEnabled", { enabled: true })
  const middleC = await tab.run(() => {
    const { x, y, width, height } = document.querySelectorAll(".gut")[21].getBoundingClientRect()
    return { x: x + width / 2, y: y + height / 2 }
  })

  // The browser allows sound only once the finger has lifted.
  await tab.send("Input.dispatchTouchEvent", { type: "touchStart", touchPoints: [middleC] })
  await tab.waitUntil(() => window.audio?.state === "suspended")
  await tab.send("Input.dispatchTouchEvent", { type: "touchEnd", touchPoints: [] })
  await tab.waitUntil(() => audio.state === "running")
  await tab.close()
})

// A key whose cards are taller can make the page long enough to need a scroll bar.
test("the Transpose buttons don't move sideways when a scroll bar comes", async () => {
  const tab = await browser.openTab()
  async function measureAt(height) {
    await tab.send("Emulation.setDeviceMetricsOverride", { width: 1280, height, deviceScaleFactor: 1, mobile: false })
    return tab.run(() => ({
      scrolls: document.documentElement.scrollHeight > innerHeight,
      x: document.querySelector("[aria-label='Transpose up']").getBoundingClientRect().x,
    }))
  }

  const tall = await measureAt(1200)
  assert.equal(tall.scrolls, false)
  assert.deepEqual(await measureAt(600), { scrolls: true, x: tall.x })
  await tab.close()
})

test("a card that's picked up has a color and an outline that the others lack", async () => {
  const tab = await browser.openTab()
  const looks = () => tab.run(() => [...document.querySelectorAll(".cards li:has(.kept)")].map(card => {
    const { backgroundColor, outlineStyle, outlineWidth } = getComputedStyle(card)
    return { backgroundColor, outline: outlineStyle === "none" ? 0 : parseFloat(outlineWidth) }
  }))
  const handle = await tab.run(() => {
    const { x, y, width, height } = document.querySelector("[aria-label='Move G♭maj7']").getBoundingClientRect()
    return { x: x + width / 2, y: y + height / 2, button: "left", clickCount: 1 }
  })

  const before = await looks()
  for (const type of ["mousePressed", "mouseReleased"]) await tab.send("Input.dispatchMouseEvent", { type, ...handle })
  await tab.waitUntil(() => document.querySelector(".lifted") !== null)
  const [held, ...others] = await looks()
  assert.deepEqual(others, before.slice(1))
  assert.equal(others.length, 3)
  assert.ok(held.outline >= 2, JSON.stringify(held))
  assert.ok(others.every(other => other.outline === 0 && other.backgroundColor !== held.backgroundColor))
  await tab.close()
})
