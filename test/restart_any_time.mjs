#!/usr/bin/env node
// Whenever the graphics restart, the tab ends up painting what a fresh one would.
import assert from "node:assert/strict"
import { until, withChromium } from "./support/chromium.mjs"
import {
  gpu, lakePicture, lastingGpu, looksSame, mouse, openLake, restartGraphics,
} from "./support/graphics.mjs"

// Each is given the tab, and a function that restarts the graphics. None leaves an upwelling
// chosen, since a fresh tab wouldn't show that.
const moments = {
  "as another lake is chosen": (tab, restart) => restart(() => tab.click("Lake 6")),
  "as the window is resized": (tab, restart) => restart(() => tab.resize(340, 640)),
  "during a drag that wins": async (tab, restart) => {
    await tab.click("Lake 1,")
    await mouse(tab, "mousePressed", [-326, -90])
    await restart(() => mouse(tab, "mouseMoved", [150, -271]))
    await mouse(tab, "mouseReleased", [150, -271])
    assert(await tab.run(() => document.body.innerText.includes("Just like yesterday")))
  },
  "as the workshop opens": (tab, restart) => restart(() => tab.click("Make a lake")),
  "during another restart": (tab, restart, browser) =>
    restart(() => browser.send("Browser.crashGpuProcess")),
  "while the tab is hidden": async (tab, restart, browser) => {
    const cover = await browser.openTab()
    await browser.send("Browser.crashGpuProcess")
    await cover.waitForPaint()
    await cover.send("Page.close")
    await tab.send("Page.bringToFront")
  },
}

// Without `lastingGpu`, the browser goes over to drawing in software at the third restart.
const lastMoments = {
  "that ends the GPU": async (tab, restart) => {
    for (let count = 0; count < 3; count++) await restart()
  },
  "with no GPU": (tab, restart) => restart(),
}

for (const [flags, tried] of [[lastingGpu, moments], [gpu, lastMoments]]) {
  await withChromium(flags, async browser => {
    const tab = await openLake(browser, "/?lake=3")
    for (const [moment, steps] of Object.entries(tried)) {
      await steps(tab, meanwhile => restartGraphics(browser, tab, meanwhile), browser)
      const [address, width] = await tab.run(() => [`/${location.search}`, innerWidth])
      const fresh = await openLake(browser, address, { width })
      const expected = await lakePicture(fresh)
      await fresh.send("Page.close")
      await tab.send("Page.bringToFront")
      const isBack = async () => looksSame(await lakePicture(tab), expected)
      await until(`the lake is back, after a restart ${moment}`, isBack)
    }
  })
}
