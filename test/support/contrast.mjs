// Measures buttons on the screen, since no style says what color ends up behind one.

// Thin lines only reach their full color on a sharp screen.
const pixelRatio = 2

export async function openWithForcedColors(browser, theme, address) {
  const tab = await browser.openTab()
  await tab.setMedia({
    "forced-colors": "active",
    "prefers-color-scheme": theme,
    "prefers-reduced-motion": "reduce",
  })

  await tab.resize(400, 1300, pixelRatio)
  await tab.visit(address)
  return tab
}

// Each button that isn't behind a dialog, and the boxes of its words and icons.
function findButtons() {
  const scope = [...document.querySelectorAll("main, dialog")].at(-1)
  return [...scope.querySelectorAll("button")].map(button => {
    const boxes = [], walker = document.createTreeWalker(button), range = new Range()
    for (let node; node = walker.nextNode();) {
      if (!(node instanceof Text || node instanceof SVGSVGElement)) continue
      range.selectNode(node)
      boxes.push(...range.getClientRects())
    }

    return {
      label: button.ariaLabel ?? button.textContent,
      isOn: button.ariaPressed == "true" || button.ariaCurrent == "true",
      boxes: boxes.filter(box => box.width > 0).map(box => box.toJSON()),
    }
  })
}

// As the Web Content Accessibility Guidelines define them.
function luminance(color) {
  const [red, green, blue] = color.map(part => part / 255)
    .map(part => part <= 0.04045 ? part / 12.92 : ((part + 0.055) / 1.055) ** 2.4)
  return 0.2126 * red + 0.7152 * green + 0.0722 * blue
}

export const contrast = (a, b) => (Math.max(a, b) + 0.05) / (Math.min(a, b) + 0.05)

// The ground is the commonest shade in a box, and the ink is the one that's farthest from it.
function measure(picture, { left, top, right, bottom }) {
  const counts = new Map()
  for (let y = Math.ceil(top * pixelRatio); y < bottom * pixelRatio; y++) {
    for (let x = Math.ceil(left * pixelRatio); x < right * pixelRatio; x++) {
      const shade = luminance(picture.at(x, y))
      counts.set(shade, (counts.get(shade) ?? 0) + 1)
    }
  }

  const shades = [...counts.keys()].sort((a, b) => counts.get(b) - counts.get(a))
  return { ground: shades[0], contrast: Math.max(...shades.map(each => contrast(each, shades[0]))) }
}

// Gives each button's `label`, `isOn`, the luminance of its `ground`, and its lowest `contrast`.
export async function readButtons(tab) {
  await tab.run(async () => {
    await Promise.allSettled(document.getAnimations().map(animation => animation.finished))
  })

  const buttons = await tab.run(findButtons), picture = await tab.picture()
  return buttons.map(({ label, isOn, boxes }) => {
    const parts = boxes.map(box => measure(picture, box)).sort((a, b) => a.contrast - b.contrast)
    return { label, isOn, ...parts[0] }
  })
}
