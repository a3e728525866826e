// Serves the built site on the loopback address, and drives a Chromium tab through its DevTools pipe.
import { spawn, spawnSync } from "node:child_process"
import { once } from "node:events"
import { mkdtemp, readFile, rm } from "node:fs/promises"
import { createServer } from "node:http"
import { tmpdir } from "node:os"
import { extname, join } from "node:path"

const contentTypes = { ".html": "text/html", ".js": "text/javascript", ".css": "text/css" }

export async function serve(folder) {
  const server = createServer(async (request, response) => {
    const path = new URL(request.url, "http://127.0.0.1").pathname.replace(/\/$/, "/index.html")
    const body = await readFile(join(folder, path)).catch(() => null)
    response.writeHead(body ? 200 : 404, { "content-type": contentTypes[extname(path)] ?? "" })
    response.end(body)
  })

  await once(server.listen(0, "127.0.0.1"), "listening")
  return { address: `http://127.0.0.1:${server.address().port}`, close: () => server.close() }
}

function findChromium() {
  const { CHROME, CHROME_PATH } = process.env
  const found = [CHROME, CHROME_PATH, "chromium", "chromium-browser", "google-chrome"]
    .find(name => name && spawnSync(name, ["--version"]).status === 0)
  if (!found) throw new Error("Chromium isn't on PATH, or at CHROME or CHROME_PATH")
  return found
}

// Opens a tab in which `prelude` runs before each page does.
export async function openTab(prelude) {
  const profile = await mkdtemp(join(tmpdir(), "leapfrog-"))
  const flags = ["--headless", "--remote-debugging-pipe", "--window-size=1280,900"]

  // This follows the setting that the page tests go by.
  if (process.env.STET_NO_BROWSER_SANDBOX) flags.push("--no-sandbox")
  const browser = spawn(findChromium(), [...flags, `--user-data-dir=${profile}`], {
    stdio: ["ignore", "ignore", "ignore", "pipe", "pipe"],
  })

  const exited = once(browser, "exit")
  const died = exited.then(([code]) => Promise.reject(new Error(`Chromium ended, with ${code}`)))
  died.catch(() => {})

  // Each message is JSON that ends with a zero byte. A reply has an id, and an event has a method.
  const waiting = new Map()
  const next = key => Promise.race([new Promise(resolve => waiting.set(key, resolve)), died])
  let unread = ""
  browser.stdio[4].setEncoding("utf8").on("data", chunk => {
    unread += chunk
    if (!chunk.includes("\0")) return
    const texts = unread.split("\0")
    unread = texts.pop()
    for (const message of texts.map(text => JSON.parse(text))) {
      waiting.get(message.id ?? message.method)?.(message)
    }
  })

  let lastId = 0, sessionId
  async function send(method, params = {}) {
    const reply = next(++lastId)
    browser.stdio[3].write(`${JSON.stringify({ id: lastId, sessionId, method, params })}\0`)
    const { result, error } = await reply
    if (error) throw new Error(`${method}: ${error.message}`)
    return result
  }

  const { targetId } = await send("Target.createTarget", { url: "about:blank" })
  sessionId = (await send("Target.attachToTarget", { targetId, flatten: true })).sessionId
  await send("Page.enable")
  await send("Page.addScriptToEvaluateOnNewDocument", { source: prelude })

  return {
    // Makes the window this size. With `touch` it's a phone's or a tablet's, and has no mouse.
    async resize(width, height, { touch = false } = {}) {
      const metrics = { width, height, deviceScaleFactor: 1, mobile: touch }
      await send("Emulation.setDeviceMetricsOverride", metrics)
      await send("Emulation.setTouchEmulationEnabled", { enabled: touch })
    },

    // Forces the system's colors, in a "light" or a "dark" theme. With no theme, it stops doing so.
    async forceColors(theme) {
      const features = [["forced-colors", "active"], ["prefers-color-scheme", theme]]
        .map(([name, value]) => ({ name, value }))
      await send("Emulation.setEmulatedMedia", { features: theme ? features : [] })
    },

    // A PNG of the window, in base64.
    screenshot: async () => (await send("Page.captureScreenshot")).data,

    async visit(url) {
      await Promise.all([next("Page.loadEventFired"), send("Page.navigate", { url })])
    },

    // Runs a function in the page, and returns its result.
    async run(code, ...args) {
      const { result, exceptionDetails } = await send("Runtime.evaluate", {
        expression: `(${code})(...${JSON.stringify(args)})`,
        awaitPromise: true,
        returnByValue: true,
      })

      if (exceptionDetails) throw new Error(result.description)
      return result.value
    },

    async clickAt({ x, y }) {
      for (const type of ["mousePressed", "mouseReleased"]) {
        await send("Input.dispatchMouseEvent", { type, x, y, button: "left", clickCount: 1 })
      }
    },

    // Puts fingers down at these points, or moves them there. With no points, they're all lifted.
    async touch(type, ...points) {
      const touchPoints = points.map(({ x, y }, id) => ({ x, y, id }))
      await send("Input.dispatchTouchEvent", { type, touchPoints })
    },

    async close() {
      browser.stdio[3].end()
      await exited
      await rm(profile, { recursive: true, force: true, maxRetries: 5 })
    },
  }
}
