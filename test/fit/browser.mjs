// A server for the built site, and a driver for Chromium. A page test can't set the default font or
// show a scroll bar, so this talks to the browser itself.
import { spawn } from "node:child_process"
import { once } from "node:events"
import { existsSync, mkdtempSync, readFileSync } from "node:fs"
import { rm } from "node:fs/promises"
import { createServer } from "node:http"
import { tmpdir } from "node:os"
import { extname, join } from "node:path"
import { setTimeout as sleep } from "node:timers/promises"
import * as inPage from "./in_page.mjs"
import { widest } from "./widths.mjs"

// Any file of the site but the game, from which its storage can be set.
const elsewhere = "/licenses.txt"

// The page's window is a frame, which can be resized several times as fast, since it needn't be painted.
const holder = `<!doctype html><body style="margin: 0; opacity: 0"><iframe src="${elsewhere}" frameborder="0"></iframe>`
const types = { ".html": "text/html", ".js": "text/javascript", ".css": "text/css" }

// Serves the folder `site` for as long as `use` runs, and gives that its origin.
export async function withServer(site, use) {
  const server = createServer((request, response) => {
    if (request.url == "/window") return response.writeHead(200, { "content-type": "text/html" }).end(holder)
    const file = join(site, request.url.split("?")[0].replace(/\/$/, "/index.html"))
    response.writeHead(existsSync(file) ? 200 : 404, { "content-type": types[extname(file)] ?? "" })
    response.end(existsSync(file) ? readFileSync(file) : "")
  }).listen(0, "127.0.0.1")

  await once(server, "listening")
  try {
    await use(`http://127.0.0.1:${server.address().port}`)
  } finally {
    server.close()
  }
}

// Opens a browser for as long as `use` runs, or `timeout` milliseconds at most, and gives that its tab.
export async function withTab({ origin, font, hasBar, timeout }, use) {
  const profile = mkdtempSync(join(tmpdir(), "fit-"))
  const browser = spawn(process.env.CHROME_PATH ?? "chromium", [
    "--headless", "--no-sandbox", "--force-prefers-reduced-motion",
    "--remote-debugging-pipe", `--user-data-dir=${profile}`, `--blink-settings=defaultFontSize=${font}`,
  ], { stdio: ["ignore", "ignore", "ignore", "pipe", "pipe"], timeout })

  const replies = [], exited = once(browser, "close")
  let unread = ""
  browser.stdio[4].setEncoding("utf8").on("data", data => {
    const messages = (unread + data).split("\0")
    unread = messages.pop()
    for (const message of messages.map(text => JSON.parse(text))) replies[message.id]?.(message)
  })

  async function send(method, params, sessionId) {
    const reply = new Promise(resolve => replies.push(resolve))
    browser.stdio[3].write(JSON.stringify({ id: replies.length - 1, method, params, sessionId }) + "\0")
    const { result, error } = await Promise.race([reply, exited.then(() => ({ error: "no browser" }))])
    if (error || result.exceptionDetails) throw new Error(JSON.stringify(error ?? result))
    return result
  }

  try {
    const { targetId } = await send("Target.createTarget", { url: "about:blank" })
    const { sessionId } = await send("Target.attachToTarget", { targetId, flatten: true })
    const tab = new Tab((method, params) => send(method, params, sessionId))
    await tab.send("Page.setBypassCSP", { enabled: true })
    await tab.send("Emulation.setDeviceMetricsOverride", { width: widest, height: 880, deviceScaleFactor: 1, mobile: false })
    await tab.send("Page.navigate", { url: `${origin}/window` })
    await tab.until(inPage.isAt, elsewhere)
    await tab.send("Emulation.setScrollbarsHidden", { hidden: !hasBar })
    await use(tab)
  } finally {
    browser.stdio[3].write(JSON.stringify({ id: replies.length, method: "Browser.close" }) + "\0")
    await exited
    await rm(profile, { recursive: true, force: true, maxRetries: 10 })
  }
}

class Tab {
  constructor(send) {
    this.send = send
  }

  // Runs a function from in_page.mjs, and returns its result.
  async run(code, ...values) {
    const expression = `frames[0]?.eval(${JSON.stringify(`(${code})(...${JSON.stringify(values)})`)})`
    return (await this.send("Runtime.evaluate", { expression, returnByValue: true })).result.value
  }

  // Runs it at each width. One message for them all is much quicker than one for each.
  runAtEach(widths, code) {
    return this.run(`widths => widths.map(width => ((${inPage.resize})(width), (${code})()))`, widths)
  }

  async until(code, value) {
    for (let tries = 0; !await this.run(code, value); tries++) {
      if (tries == 1000) throw new Error(`the page never had ${value}`)
      await sleep(20)
    }
  }

  async show({ says, save, query = "", steps = [] }) {
    await this.run(inPage.leaveFor, elsewhere)
    await this.until(inPage.isAt, elsewhere)
    await this.run(inPage.setSave, save)
    await this.run(inPage.resize, 480)
    await this.run(inPage.leaveFor, `/${query}`)
    for (const step of steps) await (typeof step == "string" ? this.until(inPage.press, step) : this.run(step))
    await this.until(inPage.hasWords, says)
  }

  async usePointer(pointer) {
    await this.send("Emulation.setTouchEmulationEnabled", { enabled: pointer == "finger" })
    await this.until(inPage.hasPointer, pointer)
  }

  async tap(id) {
    const { x, y } = await this.run(inPage.boxOf, id)
    await this.send("Input.dispatchTouchEvent", { type: "touchStart", touchPoints: [{ x: x + 15, y: y + 15 }] })
    await this.send("Input.dispatchTouchEvent", { type: "touchEnd", touchPoints: [] })
  }
}
