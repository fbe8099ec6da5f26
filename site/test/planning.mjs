#!/usr/bin/env node
// Plans and transposes 200 cards in the built page, and times that until the browser has drawn them.
import assert from "node:assert/strict"
import { after, test } from "node:test"
import { startBrowser } from "./support/chromium.mjs"

const browser = await startBrowser(process.env.SITE)
after(() => browser.stop())

// Presses a button, or submits the field with a line in it, and gives the milliseconds that took.
function timeOf(tab, { button, line }) {
  return tab.run(async (button, line) => {
    const field = document.querySelector("[aria-label=Progression]")
    const start = performance.now()
    if (line) {
      field.value = line
      field.dispatchEvent(new Event("input", { bubbles: true }))
      field.form.requestSubmit()
    } else {
      [...document.querySelectorAll("button")].findLast(it => (it.ariaLabel ?? it.textContent) === button).click()
    }

    await new Promise(drawn => requestAnimationFrame(() => setTimeout(drawn)))
    return Math.round(performance.now() - start)
  }, button, line)
}

const roots = ["C", "G", "D", "A", "E", "B", "F#", "Db", "Ab", "Eb", "Bb", "F"]
const suffixes = "m dim aug sus2 sus4 6 m6 7 maj7 m7 m7b5 dim7 mMaj7 7sus4 7#5 add9 maj".split(" ")
const repeated = (names, count) => Array.from({ length: count }, (_, i) => names[i % names.length]).join(" ")

const progressions = [
  { name: "a jazz standard, over and over", line: repeated("Cm7 F7 Bbmaj7 Ebmaj7 Am7b5 D7 Gm G7".split(" "), 200), total: "571 moves" },
  { name: "all different", line: repeated(suffixes.flatMap(suffix => roots.map(root => root + suffix)), 200) },
  { name: "mostly muffled", line: repeated(["D", "Dsus2", "Gsus4", "Adim"], 200) },
]

async function timesFor({ line, total }) {
  const tab = await browser.openTab()
  await timeOf(tab, { button: "Clear" })
  const typing = await timeOf(tab, { line })
  assert.equal(await tab.run(() => document.querySelectorAll(".kept").length), 200)
  if (total) {
    assert.equal(await tab.run(() => document.querySelector(".total").innerText), total)
    assert.equal(await tab.run(() => document.querySelectorAll(".lacks").length), 0)
  }

  const checking = await timeOf(tab, { button: "Plan" })
  await tab.waitToSee("nothing changed")

  // Kept from the harp, this card lacks its A♯, so there's something to plan.
  await tab.run(() => [...document.querySelectorAll("[role=tab]")].find(it => it.innerText === "F♯").click())
  await timeOf(tab, { button: "F♯ major scale" })
  await timeOf(tab, { button: "Keep in sketch" })
  const planning = await timeOf(tab, { button: "Plan" })
  await tab.waitToSee("Planned:")

  const charting = await timeOf(tab, { button: "Chart" })
  const selected = await tab.run(() => {
    getSelection().selectAllChildren(document.querySelector(".chart pre"))
    return getSelection().toString()
  })
  assert.match(selected.trim().split("\n")[200], /^201\. F♯ major scale: /)

  await timeOf(tab, { button: "Close" })
  const transposing = await timeOf(tab, { button: "Transpose up" })
  assert.equal(await tab.run(() => document.querySelectorAll(".kept .name")[200].innerText), "G major scale")

  await tab.close()
  return { typing, checking, planning, charting, transposing }
}

for (const progression of progressions) {
  test(`200 chords are planned in under a second: ${progression.name}`, async context => {
    // Other scripts run beside this one and can only slow it down, so the best of three tries counts.
    const tries = []
    for (let i = 0; i < 3; i++) tries.push(await timesFor(progression))
    context.diagnostic(JSON.stringify(tries))
    for (const step of Object.keys(tries[0])) {
      assert.ok(tries.some(times => times[step] < 1000), `${step}: ${JSON.stringify(tries)}`)
    }
  })
}
