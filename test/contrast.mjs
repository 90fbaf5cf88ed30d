#!/usr/bin/env node
// In a high-contrast theme, the buttons can be read, and show which of them are on.
import assert from "node:assert/strict"
import { withChromium } from "./support/chromium.mjs"
import { contrast, openWithForcedColors, readButtons } from "./support/contrast.mjs"

async function legible(tab, words) {
  const button = (await readButtons(tab)).find(each => each.label.startsWith(words))
  assert(button.contrast >= 4.5, `${words} has a contrast of ${button.contrast.toFixed(1)}`)
  return button
}

const looksDifferent = (one, other) => contrast(one.ground, other.ground) >= 3

for (const theme of ["light", "dark"]) {
  await withChromium([], async browser => {
    const tab = await openWithForcedColors(browser, theme, "/?lake=3")
    for (const words of ["Sound", "Guides"]) {
      const before = await legible(tab, words)
      await tab.click(words)
      assert(looksDifferent(before, await legible(tab, words)), `${words} looks the same`)
    }

    assert(looksDifferent(await legible(tab, "Lake 3"), await legible(tab, "Lake 4")))
    await tab.click("Make a lake")
    await legible(tab, "Sketch cracks")
  })
}
