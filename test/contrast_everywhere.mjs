#!/usr/bin/env node
// In a high-contrast theme, every button on every screen can be read, and is filled just if it's on.
import assert from "node:assert/strict"
import { withChromium } from "./support/chromium.mjs"
import { contrast, openWithForcedColors, readButtons } from "./support/contrast.mjs"
import { drag } from "./support/graphics.mjs"

// Lake 1 gets the full mark, and the made lake the one for hints.
const tour = {
  "a lake": tab => tab.click("Guides"),
  "a win": tab => drag(tab, [-326, -90], [150, -271]),
  "the workshop": tab => tab.click("Make a lake"),
  "a made lake": async tab => {
    for (const words of ["Sound", "Play it", "Hint", "Hint"]) await tab.click(words)
  },
  "the list": tab => tab.click("Played lakes"),
  "the question": tab => tab.click("Remove"),
  "the help": async tab => {
    for (const words of ["Cancel", "Close", "How to play"]) await tab.click(words)
  },
}

// Puts every button in these states at once.
async function forceStates(tab, forcedPseudoClasses) {
  const { root } = await tab.send("DOM.getDocument")
  const query = { nodeId: root.nodeId, selector: "button" }
  for (const nodeId of (await tab.send("DOM.querySelectorAll", query)).nodeIds) {
    await tab.send("CSS.forcePseudoState", { nodeId, forcedPseudoClasses })
  }
}

const faults = []
for (const [theme, paper] of [["light", 1], ["dark", 0]]) {
  await withChromium([], async browser => {
    const tab = await openWithForcedColors(browser, theme, "/?lake=1")
    for (const part of ["DOM", "CSS"]) await tab.send(`${part}.enable`)
    for (const [screen, goThere] of Object.entries(tour)) {
      await goThere(tab)
      for (const states of [["hover", "active", "focus-visible"], []]) {
        await forceStates(tab, states)
        for (const button of await readButtons(tab)) {
          const isFilled = contrast(button.ground, paper) >= 3
          if (button.contrast >= 4.5 && isFilled == button.isOn) continue
          const looks = `${isFilled ? "filled" : "plain"}, at ${button.contrast.toFixed(1)} to 1`
          faults.push(`${theme}, ${screen} (${states}): "${button.label}" is ${looks}`)
        }
      }
    }
  })
}

assert(faults.length == 0, faults.join("\n"))
