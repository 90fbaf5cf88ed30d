// Drives the built site in Chromium, for what a page test can't ask of the browser.
import { spawn } from "node:child_process"
import { once } from "node:events"
import { mkdtemp, readFile, rm } from "node:fs/promises"
import { createServer } from "node:http"
import { tmpdir } from "node:os"
import { extname, join } from "node:path"
import { setTimeout as sleep } from "node:timers/promises"
import { decode } from "./png.mjs"

const usualFlags = ["--headless", "--no-sandbox", "--remote-debugging-pipe", "--hide-scrollbars"]
const types = { ".html": "text/html", ".js": "text/javascript", ".css": "text/css" }

async function serveSite() {
  const server = createServer(async (request, response) => {
    const path = new URL(request.url, "http://site").pathname.replace(/\/$/, "/index.html")
    const body = await readFile(join(process.env.SITE, path)).catch(() => null)
    response.writeHead(body ? 200 : 404, { "content-type": types[extname(path)] ?? "" }).end(body)
  })

  await once(server.listen(0, "127.0.0.1"), "listening")
  return server
}

// Returns a function that sends one DevTools command, and gives its result.
function connect(chromium) {
  const [, , , commands, replies] = chromium.stdio
  const waiting = new Map()
  let lastId = 0, unread = ""
  replies.setEncoding("utf8").on("data", text => {
    const messages = (unread + text).split("\0")
    unread = messages.pop()
    for (const message of messages.map(each => JSON.parse(each))) waiting.get(message.id)?.(message)
  })

  const exit = once(chromium, "exit").then(() => ({ error: { message: "Chromium has gone" } }))
  return async (method, params = {}, sessionId) => {
    commands.write(JSON.stringify({ id: ++lastId, method, params, sessionId }) + "\0")
    const reply = new Promise(resolve => waiting.set(lastId, resolve))
    const { result, error } = await Promise.race([reply, exit])
    if (error) throw new Error(`${method}: ${error.message}`)
    return result
  }
}

// Runs `steps` in a browser of its own, which has nothing saved.
export async function withChromium(flags, steps) {
  const server = await serveSite()
  const profile = await mkdtemp(join(tmpdir(), "lava-lake-"))
  const chromium = spawn(
    process.env.CHROME ?? process.env.CHROME_PATH ?? "chromium",
    [...usualFlags, `--user-data-dir=${profile}`, ...flags],
    { stdio: ["ignore", "ignore", "ignore", "pipe", "pipe"], timeout: 600_000 },
  )

  const send = connect(chromium), closed = once(chromium, "close")
  try {
    await steps({ send, openTab: () => openTab(send, server.address().port) })
  } finally {
    send("Browser.close").catch(() => {}) // It may go before it answers.
    server.close()
    await closed
    await rm(profile, { recursive: true, maxRetries: 5 })
  }
}

async function openTab(sendToBrowser, port) {
  const { targetId } = await sendToBrowser("Target.createTarget", { url: "about:blank" })
  const { sessionId } = await sendToBrowser("Target.attachToTarget", { targetId, flatten: true })
  return new Tab((method, params) => sendToBrowser(method, params, sessionId), port)
}

class Tab {
  constructor(send, port) { Object.assign(this, { send, port }) }

  // Calls a function in the page.
  async run(code, ...values) {
    const { result, exceptionDetails } = await this.send("Runtime.evaluate", {
      expression: `(${code})(...${JSON.stringify(values)})`,
      awaitPromise: true,
      returnByValue: true,
    })

    if (exceptionDetails) throw new Error(exceptionDetails.exception.description)
    return result.value
  }

  // `settings` are the device's, as in { "forced-colors": "active" }.
  setMedia(settings) {
    const features = Object.entries(settings).map(([name, value]) => ({ name, value }))
    return this.send("Emulation.setEmulatedMedia", { features })
  }

  resize(width, height, deviceScaleFactor = 1) {
    const metrics = { width, height, deviceScaleFactor, mobile: false }
    return this.send("Emulation.setDeviceMetricsOverride", metrics)
  }

  async visit(address) {
    await this.send("Page.navigate", { url: `http://127.0.0.1:${this.port}${address}` })
    await until("the page opens", () => this.run(() => !!document.querySelector("canvas")))
    await this.waitForPaint()
  }

  async waitForPaint() {
    for (let frame = 0; frame < 3; frame++) await this.run(() => new Promise(requestAnimationFrame))
  }

  // Presses the button whose label starts with these words.
  async click(words) {
    await this.run(words => {
      [...document.querySelectorAll("button")]
        .findLast(button => (button.ariaLabel ?? button.textContent).startsWith(words))
        .click()
    }, words)

    await this.waitForPaint()
  }

  // The pixels in a box on the page, or else in the whole window.
  async picture(box) {
    const clip = box && { ...box, scale: 1 }
    const { data } = await this.send("Page.captureScreenshot", { clip })
    return decode(Buffer.from(data, "base64"))
  }
}

export async function until(what, isSo) {
  const deadline = Date.now() + 60_000
  while (!await isSo()) {
    if (Date.now() > deadline) throw new Error(`gave up waiting until ${what}`)
    await sleep(100)
  }
}
