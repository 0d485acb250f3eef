// Drives the built site in a Chromium that has no graphics acceleration, for the few things that
// Stet's page tests can't reach.
import { spawn, spawnSync } from "node:child_process"
import { once } from "node:events"
import { mkdtempSync, readFileSync, rmSync } from "node:fs"
import { createServer } from "node:http"
import { tmpdir } from "node:os"
import { extname, join } from "node:path"
import { setTimeout as sleep } from "node:timers/promises"
import { read_png } from "./picture.mjs"

const content_types = { ".html": "text/html", ".js": "text/javascript", ".svg": "image/svg+xml" }

async function serve(folder) {
  const server = createServer((request, response) => {
    const { pathname } = new URL(request.url, "http://site")
    const file = join(folder, pathname === "/" ? "index.html" : pathname)
    try {
      const body = readFileSync(file)
      response.writeHead(200, { "content-type": content_types[extname(file)] }).end(body)
    } catch {
      response.writeHead(404).end()
    }
  })

  await once(server.listen(0, "127.0.0.1"), "listening")
  return server
}

function find_chromium() {
  const { CHROME, CHROME_PATH } = process.env
  const names = [CHROME, CHROME_PATH, "chromium", "chromium-browser", "google-chrome"]
  const found = names.find(name => name && spawnSync(name, ["--version"]).status === 0)
  if (!found) throw new Error("Chromium isn't on PATH, or at CHROME_PATH")
  return found
}

// Gives a function that sends one command of the DevTools protocol, and waits for its answer.
function connect(chromium) {
  const waiting = new Map()
  let last_id = 0
  let unread = ""
  chromium.stdio[4].setEncoding("utf8").on("data", text => {
    const messages = (unread + text).split("\0")
    unread = messages.pop()
    for (const message of messages.map(text => JSON.parse(text))) waiting.get(message.id)?.(message)
  })

  return (method, params = {}, sessionId) => new Promise((resolve, reject) => {
    const id = ++last_id
    const timer = setTimeout(() => reject(new Error(`${method} got no answer`)), 60_000).unref()
    waiting.set(id, ({ result, error }) => {
      clearTimeout(timer)
      waiting.delete(id)
      if (error) reject(new Error(`${method}: ${error.message}`))
      else resolve(result)
    })

    chromium.stdio[3].write(JSON.stringify({ id, method, params, sessionId }) + "\0")
  })
}

// Runs `steps` in a new browser with nothing saved, and gives it a function that opens a tab.
export async function with_browser(steps) {
  const server = await serve(process.env.SITE)
  const origin = `http://127.0.0.1:${server.address().port}`
  const profile = mkdtempSync(join(tmpdir(), "youngest-"))
  const flags = ["--headless", "--disable-gpu", "--hide-scrollbars", "--remote-debugging-pipe"]
  flags.push("--disable-background-networking", "--no-first-run", `--user-data-dir=${profile}`)

  // Chromium won't start as root with its sandbox on.
  if (process.getuid() === 0) flags.push("--no-sandbox")
  const stdio = ["ignore", "ignore", "ignore", "pipe", "pipe"]
  const chromium = spawn(find_chromium(), flags, { stdio })
  const exited = once(chromium, "exit")
  const send = connect(chromium)
  try {
    await steps(async address => {
      const { targetId } = await send("Target.createTarget", { url: "about:blank", newWindow: true })
      const { sessionId } = await send("Target.attachToTarget", { targetId, flatten: true })
      const tab = new Tab(origin, (method, params) => send(method, params, sessionId))
      await tab.resize(1280, 800)
      await tab.visit(address)
      return tab
    })
  } finally {
    await send("Browser.close").catch(() => chromium.kill())
    await exited
    server.close()
    rmSync(profile, { recursive: true, force: true, maxRetries: 5 })
  }
}

class Tab {
  constructor(origin, send) {
    this.origin = origin
    this.send = send
  }

  // Runs a function in the page, and gives its result.
  async run(code, ...values) {
    const expression = `(${code})(...${JSON.stringify(values)})`
    const options = { expression, awaitPromise: true, returnByValue: true, userGesture: true }
    const { result, exceptionDetails } = await this.send("Runtime.evaluate", options)
    if (exceptionDetails) throw new Error(result.description)
    return result.value
  }

  // Waits until the page has drawn what it's been given.
  settle() {
    return this.run(() => new Promise(done => requestAnimationFrame(() => setTimeout(done))))
  }

  resize(width, height, pixel_ratio = 1) {
    const size = { width, height, deviceScaleFactor: pixel_ratio, mobile: false }
    return this.send("Emulation.setDeviceMetricsOverride", size)
  }

  // With this, the tree turns at once and the figures stand still.
  reduce_motion() {
    const features = [{ name: "prefers-reduced-motion", value: "reduce" }]
    return this.send("Emulation.setEmulatedMedia", { features })
  }

  async picture() {
    const { data } = await this.send("Page.captureScreenshot", { optimizeForSpeed: true })
    return read_png(Buffer.from(data, "base64"))
  }

  texts(selector) {
    return this.run(
      selector => [...document.querySelectorAll(selector)].map(found => found.textContent.trim()),
      selector,
    )
  }

  // Presses buttons by their labels. A tale's label may go on to say that it's won or half told.
  async press(...labels) {
    for (const label of labels) {
      await this.run(label => {
        const button = [...document.querySelectorAll("button")].find(button => {
          const name = button.ariaLabel ?? button.textContent.trim()
          return name === label || name.startsWith(`${label}, `)
        })

        if (!button) throw new Error(`there's no button "${label}"`)
        button.click()
      }, label)
      await this.settle()
    }
  }

  visit(address) {
    return this.#navigate("Page.navigate", { url: new URL(address, this.origin).href })
  }

  reload() {
    return this.#navigate("Page.reload")
  }

  // Goes back or forward by so many pages. It's true if the browser had kept that page alive.
  async go(pages) {
    const { currentIndex, entries } = await this.send("Page.getNavigationHistory")
    const entryId = entries[currentIndex + pages].id
    await this.#navigate("Page.navigateToHistoryEntry", { entryId })
    return this.run(() => "left_at" in window)
  }

  async #navigate(method, params) {
    const stamp = await this.run(() => (window.left_at = Date.now()))
    await this.send(method, params)
    const has_arrived = stamp => window.left_at !== stamp && document.querySelector(".prompt") !== null
    for (let tries = 0; tries < 1500; tries++) {
      // There's a moment between two pages when nothing can be run.
      if (await this.run(has_arrived, stamp).catch(() => false)) return this.settle()
      await sleep(20)
    }

    throw new Error(`${method} brought no page`)
  }
}
