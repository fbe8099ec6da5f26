#!/usr/bin/env node
// Tries the built page against what a real browser does and a page test doesn't.
import { after, test } from "node:test"
import { setTimeout as sleep } from "node:timers/promises"
import { startBrowser } from "./support/chromium.mjs"

const browser = await startBrowser(process.env.SITE)
after(() => browser.stop())

test("a kept tuning outlasts a crash of the browser", async () => {
  const tab = await browser.openTab()
  await tab.run(() => {
    [...document.querySelectorAll("button")].find(button => button.innerText.includes("Keep")).click()
  })

  // Chromium waits for longer than this before it writes plain local storage to the disk.
  await sleep(3000)
  await browser.crashAndRestart()
  const reopened = await browser.openTab()
  await reopened.waitUntil(() => document.querySelectorAll(".kept").length === 5)
  await reopened.close()
})
