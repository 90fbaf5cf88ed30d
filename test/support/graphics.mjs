// Restarts Chromium's graphics, and looks at the lake.
import { until } from "./chromium.mjs"

// A GPU that's emulated. Without the last flag, Chromium gives up on it after three restarts.
export const gpu = ["--enable-gpu", "--use-angle=swiftshader", "--ignore-gpu-blocklist"]
export const lastingGpu = [...gpu, "--disable-gpu-process-crash-limit"]

// The window is small, since that GPU is slow.
export async function openLake(browser, address, { width = 360, isStill = true } = {}) {
  const tab = await browser.openTab()
  await tab.setMedia({ "prefers-reduced-motion": isStill ? "reduce" : "no-preference" })
  await tab.resize(width, 640)
  await tab.visit(address)
  return tab
}

// Returns once the lake's canvas is back. `meanwhile` runs when it's been lost.
export async function restartGraphics(browser, tab, meanwhile = () => {}) {
  await tab.run(() => {
    const canvas = document.querySelector("canvas")
    window.heard = []
    canvas.oncontextlost = canvas.oncontextrestored = event => { heard.push(event.type) }
  })

  const lastHeard = () => tab.run(() => heard.at(-1))
  await browser.send("Browser.crashGpuProcess")
  await until("the canvas is lost", lastHeard)
  await meanwhile()
  await until("the canvas is back", async () => await lastHeard() == "contextrestored")
}

// Where a point is on the page. The canvas is 1,080 units wide, with (0, 0) in its middle.
function pixelOf(tab, point) {
  return tab.run(([x, y]) => {
    const box = document.querySelector("canvas").getBoundingClientRect()
    const scale = box.width / 1080
    return { x: box.x + (x + 540) * scale, y: box.y + (y + 540) * scale }
  }, point)
}

// A picture of a square on the lake. It's from the screen, since a canvas whose pixels are read
// stops using the GPU.
export async function patch(tab, [x, y], reach) {
  const near = await pixelOf(tab, [x - reach, y - reach]), far = await pixelOf(tab, [x + reach, y])
  const size = Math.floor(far.x - near.x)
  return tab.picture({ x: Math.ceil(near.x), y: Math.ceil(near.y), width: size, height: size })
}

export const lakePicture = tab => patch(tab, [0, 0], 500)

// The GPU smooths the edges of lines a little differently from one tab to the next, so this
// compares the average color of each square of 8 by 8 pixels.
export function looksSame(one, other) {
  const drifts = new Map()
  for (let y = 0; y < one.height; y++) {
    for (let x = 0; x < one.width; x++) {
      one.at(x, y).forEach((value, part) => {
        const key = `${x >> 3} ${y >> 3} ${part}`
        drifts.set(key, (drifts.get(key) ?? 0) + (value - other.at(x, y)[part]) / 64)
      })
    }
  }

  return [...drifts.values()].every(drift => Math.abs(drift) <= 4)
}

export async function mouse(tab, type, point) {
  const place = await pixelOf(tab, point)
  await tab.send("Input.dispatchMouseEvent", { type, ...place, button: "left", clickCount: 1 })
}

export async function drag(tab, from, to) {
  await mouse(tab, "mousePressed", from)
  await mouse(tab, "mouseMoved", to)
  await mouse(tab, "mouseReleased", to)
  await tab.waitForPaint()
}
