#!/usr/bin/env node
// Has Chromium restart its GPU process, as it does after a driver's reset, which wipes each canvas.
// A page test can't do that.
import { setTimeout as sleep } from "node:timers/promises"
import { withTab } from "./support/chromium.mjs"

// Only a canvas that's on the GPU is wiped, so this gives Chromium one that's drawn in software.
const flags = ["--use-angle=swiftshader", "--ignore-gpu-blocklist", "--disable-gpu-process-crash-limit"]

const longTail = "17: 15 18 21 24 27; 30: 14 17 20 23 26; 43: 14 17 20 23 26; 56: 13 16 19 22 25"
const throws = longTail.split(";").flatMap(group => {
  const [column, ...rows] = group.match(/\d+/g).map(Number)
  return rows.map(row => 80 * row + column)
})

async function until(what, condition) {
  const deadline = Date.now() + 120_000
  while (!(await condition())) {
    if (Date.now() > deadline) throw new Error(`gave up waiting for ${what}`)
    await sleep(100)
  }
}

const waitFor = (tab, selector) =>
  until(selector, () => tab.run(wanted => document.querySelector(wanted) !== null, selector))

const click = (tab, label) =>
  tab.run(text => [...document.querySelectorAll("button")].find(button => button.innerText.includes(text)).click(), label)

// Opens a season as if it had been saved after this many days.
async function resume(tab, days) {
  await tab.send("Page.navigate", { url: `${tab.address}licenses.txt` })
  const saved = JSON.stringify({ reach: "pool", throws: throws.slice(0, days) })
  await tab.run(text => localStorage.setItem("mudballs.latest_season", text), saved)
  await tab.send("Page.navigate", { url: tab.address })
  await waitFor(tab, days < 20 ? "#surface.ready" : "#moment")
}

// The creek as the player sees it, three frames from now.
async function picture(tab) {
  const box = await tab.run(async () => {
    for (let frame = 0; frame < 3; frame++) await new Promise(requestAnimationFrame)
    return document.querySelector(".creek").getBoundingClientRect().toJSON()
  })

  return (await tab.send("Page.captureScreenshot", { clip: { ...box, scale: 1 } })).data
}

async function expectToComeBack(tab, scene) {
  let before
  await until("a still picture", async () => before === (before = await picture(tab)))
  await tab.run(() => {
    for (const canvas of document.querySelectorAll("canvas")) {
      canvas.classList.add("wiped")
      canvas.addEventListener("contextrestored", () => canvas.classList.remove("wiped"))
    }
  })

  await tab.sendToBrowser("Browser.crashGpuProcess")
  await waitFor(tab, ".creek:not(:has(.wiped))")
  if ((await picture(tab)) !== before) {
    console.error(`failed: the picture of ${scene} didn't come back`)
    process.exitCode = 1
  }
}

await withTab(flags, async tab => {
  await tab.send("Emulation.setDeviceMetricsOverride", { width: 900, height: 700, deviceScaleFactor: 1, mobile: false })

  // This holds the streaks and the muskrat still.
  await tab.send("Emulation.setEmulatedMedia", { features: [{ name: "prefers-reduced-motion", value: "reduce" }] })

  await resume(tab, 7)
  await expectToComeBack(tab, "the morning of day 8")
  await click(tab, "Show the current")
  await click(tab, "The Long Tail")
  await expectToComeBack(tab, "the current, a stake and its rope")

  await resume(tab, 20)
  await tab.run(() => {
    const slider = document.querySelector("input[type=range]")
    slider.value = 40
    slider.dispatchEvent(new Event("input", { bubbles: true }))
  })

  await expectToComeBack(tab, "a time-lapse that's paused")
})
