#!/usr/bin/env node
// The lake comes back by itself after the browser restarts its graphics.
import assert from "node:assert/strict"
import { until, withChromium } from "./support/chromium.mjs"
import {
  drag, lakePicture, lastingGpu, looksSame, openLake, patch, restartGraphics,
} from "./support/graphics.mjs"

await withChromium(lastingGpu, async browser => {
  const tab = await openLake(browser, "/?lake=6")
  const shows = picture => async () => looksSame(await lakePicture(tab), picture)
  const six = await lakePicture(tab)
  await tab.click("Lake 3")
  for (const restart of ["first", "second"]) {
    await drag(tab, [40, 200], [90, 250])
    await tab.click("Undo")
    const undone = await lakePicture(tab)
    await drag(tab, [40, 200], [90, 250])
    const moved = await lakePicture(tab)
    assert(!looksSame(moved, undone), "the drag should show")
    await restartGraphics(browser, tab)
    await until(`lake 3 is back after the ${restart} restart`, shows(moved))
    await tab.click("Undo")
    await until("Undo takes the move back", shows(undone))
    await tab.click("Lake 6")
    await until("lake 6 is as in a fresh tab", shows(six))
    await tab.click("Lake 3")
  }
})

await withChromium(lastingGpu, async browser => {
  const tab = await openLake(browser, "/?workshop", { isStill: false })

  // Nothing moves on these bits of the three plates and the shore.
  const before = new Map()
  for (const point of [[0, -360], [-300, 220], [300, 220], [340, 340]]) {
    before.set(point, await patch(tab, point, 30))
  }

  await restartGraphics(browser, tab)
  for (const [point, rock] of before) {
    await until(`${point} has its rock`, async () => looksSame(await patch(tab, point, 30), rock))
  }

  const frame = await lakePicture(tab)
  await until("the lava moves", async () => !looksSame(await lakePicture(tab), frame))
})
