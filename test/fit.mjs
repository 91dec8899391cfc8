#!/usr/bin/env node
// Checks that every screen and question fits, with the usual default font and a larger one, with a
// scroll bar and without. This drives Chromium itself, since a page test can't set either.
// The fullest night is measured at every width, and with --every-width so is every screen and question.
import { spawn } from "node:child_process"
import { once } from "node:events"
import { existsSync, mkdtempSync, readFileSync } from "node:fs"
import { rm } from "node:fs/promises"
import { createServer } from "node:http"
import { tmpdir } from "node:os"
import { extname, join } from "node:path"
import { setTimeout as sleep } from "node:timers/promises"

// For each default font, the least width, and then the widths on either side of a change of layout.
const edges = {
  16: [320, 359, 360, 480, 481, 720, 721, 859, 860, 1180, 1181, 1759, 1760],
  20: [360, 449, 450, 480, 481, 600, 720, 721, 860, 900, 901, 1074, 1075, 1181, 1475, 1476, 1759, 1760],
}

// By this width the page has stopped growing, with either font.
const widest = 2220
const isThorough = process.argv.includes("--every-width")

function widthsFor(scene, font, pointer) {
  const [least] = edges[font]
  const isSwept = isThorough ? !scene.tap : scene.isFullest && pointer == "mouse"
  return isSwept ? Array.from({ length: widest - least + 1 }, (_, at) => least + at) : edges[font]
}

// Each night's traps, and then its flight. By the Falls the gods have every part and have seen every
// shape, and there they catch him in a net.
const nights = [
  "chain stones gold gate, rope log gold bough, hare",
  "horsehair anvil honey gate, horsehair log herring gate, mare",
  "chain pot herring gate, rope stones herring gate, chain stones honey bough, salmon",
  "linen log herring gate, linen pot herring gate, fly",
  "linen stones honey jaws, adder",
  "linen pot gold bough, linen anvil herring bough, rope anvil gold bough, crone",
  "rope pot herring bough, chain pot herring bough, chain pot honey bough, seal",
  "horsehair log herring gate, rope stones herring gate, horsehair log herring bough, falcon",
  "linen pot herring drawstring, chain pot apple jaws, chain stones apple drawstring, salmon",
]

const moves = nights.flatMap(night => [...night.split(", ").map(move), "make_camp"]).slice(0, -1)

function move(words) {
  const [cord, weight, bait, hinge] = words.split(" ")
  return weight ? { imagine: { cord, weight, bait, hinge } } : { flee: words }
}

function saveAfter(count) {
  const journal = { seed: 79, rules: "nets", moves: moves.slice(0, count) }
  return JSON.stringify({ journal, tools: ["clothes_peg", "rolling_pin"] })
}

const finished = saveAfter(moves.length)
const firstNet = {
  says: "holds in a net",
  query: "?road=2027",
  steps: ["To the fire", "linen twine", "driftwood log", "herring", "drawstring", "Imagine it"],
}

// Two sagas from before nets. In the second, the fen's three traps reveal no way out.
const free = `{"journal": ${readFileSync("site/src/rules/old_saves/free.json", "utf8")}}`
const cornered = JSON.stringify({ journal: { seed: 392, moves: [
  move("rope log honey gate"), move("hare"), "make_camp",
  ...["linen anvil herring jaws", "horsehair anvil herring jaws", "horsehair anvil herring gate"].map(move),
] } })

const everyTool = JSON.stringify({ journal: { seed: 79 }, tools: `basket swing tongs lasso cradle scales
  padlock key_ring sieve fiddle shears purse loom umbrella clothes_peg net rolling_pin bell quern anchor
  candle comb fork mirror`.split(/\s+/) })

// These run in the page.
const refuseSaves = () => { Storage.prototype.setItem = () => { throw new DOMException("", "QuotaExceededError") } }
const refuseCopies = () => { navigator.clipboard.writeText = () => Promise.reject(new DOMException("", "NotAllowedError")) }
const saveElsewhere = () => localStorage.setItem("progress", `{"journal": {"seed": 5}}`)

// A scene is reached by its save, its query and its steps, and must then say `says`. A step is a
// button's label or a function. If it has a `tap`, it's the words of that night that are measured.
const scenes = [
  { says: "Light the fire" },
  { says: "That link names no road", query: "?road=loki" },
  { says: "Stay free for nine nights", query: "?road=2027" },
  firstNet,
  { says: "The first night", save: saveAfter(0), tap: "night-0" },
  { says: "The first night", save: saveAfter(0), tap: "night-8" },
  { says: "can’t be read", save: `{"tools": ["net", 7]}`, query: "?road=999999" },
  { says: "Give up this saga?", save: saveAfter(1), query: "?road=999999" },
  { says: "Erase this saga?", save: finished, steps: ["Start over"] },
  { says: "Nothing is written yet", save: saveAfter(0), steps: ["The saga"] },
  { says: "Try this road again", save: finished, steps: ["The saga"] },
  { says: "Still to be invented", save: finished, steps: ["The tools"] },
  { says: "24 of 24", save: everyTool, steps: ["The tools"] },
  { says: "Loki goes free", save: free },
  { says: "You must run as yourself", save: cornered },
  { says: "This game isn’t saved", save: cornered, steps: ["The flight", refuseSaves, "Flee in his own skin"] },
  { says: "copy it by hand", save: free, steps: ["The saga", refuseCopies, "Copy a link to this road"] },
  { says: "wasn’t followed", save: free, query: "?road=999999", steps: ["The flight", saveElsewhere, "Erase it"] },
  ...moves.flatMap(({ flee }, at) => flee ? [
    { says: "Ways out of here", save: saveAfter(at), isFullest: at == moves.length - 1 },
    { says: "What the gods built", save: saveAfter(at + 1) },
  ] : []),
]

// This runs in the page. A mark is a line of words, a small picture or one of the nine nights.
function measure() {
  scrollTo(0, 0)
  const top = document.querySelector("dialog[open], #tapped-tip") ?? document.documentElement
  const marks = [], sizes = [], faults = []
  const shows = element => element.checkVisibility() && !element.closest(".sr-only")
  const texts = document.createTreeWalker(top, NodeFilter.SHOW_TEXT)
  while (texts.nextNode()) {
    const { currentNode: node } = texts, element = node.parentElement, range = new Range()
    if (!node.data.trim() || !shows(element)) continue
    const name = `"${node.data.trim().slice(0, 30)}"`, style = getComputedStyle(element)
    sizes.push({ name, size: parseFloat(style.fontSize) })
    range.selectNodeContents(node)

    // A line's box is taller than its letters.
    for (const { left, right, top, bottom, height } of range.getClientRects()) {
      const slack = style.writingMode == "horizontal-tb" ? height / 6 : 0
      marks.push({ name, node, element, left, right, top: top + slack, bottom: bottom - slack })
    }
  }

  for (const element of [...top.querySelectorAll(".picture, .trail li")].filter(shows)) {
    const name = element.closest("[aria-label]")?.ariaLabel ?? "a picture"
    marks.push({ name, node: element, element, ...element.getBoundingClientRect().toJSON() })
  }

  // What is in a box has to be inside whatever clips it, and whatever is painted behind it. Only a
  // badge such as "secret" may straddle the edge of what it's pinned to.
  const frames = new Map([[top, []]])
  function framesOf(box) {
    if (frames.has(box)) return frames.get(box)
    const style = getComputedStyle(box), clips = style.overflowX != "visible"
    const found = framesOf(box.parentElement).filter(frame => frame.clips || style.position != "absolute")
    if (clips || style.backgroundColor != "rgba(0, 0, 0, 0)") {
      found.push({ box, clips, ...box.getBoundingClientRect().toJSON() })
    }

    frames.set(box, found)
    return found
  }

  const screenWidth = document.documentElement.clientWidth
  if (top.scrollWidth > top.clientWidth) faults.push("it scrolls sideways")
  for (const [at, mark] of marks.entries()) {
    if (mark.left < 0 || mark.right > screenWidth) faults.push(`${mark.name} is off the screen`)
    for (const { box, left, right, top, bottom } of framesOf(mark.element)) {
      const beyond = Math.max(left - mark.left, mark.right - right, top - mark.top, mark.bottom - bottom)
      if (beyond > 0.5) faults.push(`${mark.name} spills out of ${box.localName}.${box.classList[0] ?? ""}`)
    }

    for (const other of marks.slice(0, at)) {
      const across = Math.min(mark.right, other.right) - Math.max(mark.left, other.left)
      const down = Math.min(mark.bottom, other.bottom) - Math.max(mark.top, other.top)
      if (across > 0.5 && down > 0.5 && !other.node.contains(mark.node) && !mark.node.contains(other.node)) {
        faults.push(`${mark.name} overlaps ${other.name}`)
      }
    }
  }

  return { width: innerWidth, faults, sizes: innerWidth <= 480 ? sizes : [] }
}

// The page's window is a frame, which can be resized several times as fast, since it needn't be painted.
const holder = `<!doctype html><body style="margin: 0; opacity: 0"><iframe src="/licenses.txt" frameborder="0"></iframe>`

// This runs in the page. A wide window is zoomed in if it's 880 high, which leaves it less room.
function resize(width) {
  Object.assign(frameElement, { width, height: width < 1760 ? 600 : 880 })
  if (innerWidth != width) throw new Error(`the window is ${innerWidth} wide`)
}

const types = { ".html": "text/html", ".js": "text/javascript", ".css": "text/css" }
const server = createServer((request, response) => {
  if (request.url == "/window") return response.writeHead(200, { "content-type": "text/html" }).end(holder)
  const file = join(process.env.SITE, request.url.split("?")[0].replace(/\/$/, "/index.html"))
  response.writeHead(existsSync(file) ? 200 : 404, { "content-type": types[extname(file)] ?? "" })
  response.end(existsSync(file) ? readFileSync(file) : "")
}).listen(0, "127.0.0.1")

await once(server, "listening")
const origin = `http://127.0.0.1:${server.address().port}`

// Opens a browser with this default font, and gives `use` a function that sends its tab a command.
async function withTab(font, use) {
  const profile = mkdtempSync(join(tmpdir(), "fit-"))
  const browser = spawn(process.env.CHROME_PATH ?? "chromium", [
    "--headless", "--no-sandbox", "--force-prefers-reduced-motion",
    "--remote-debugging-pipe", `--user-data-dir=${profile}`, `--blink-settings=defaultFontSize=${font}`,
  ], { stdio: ["ignore", "ignore", "ignore", "pipe", "pipe"], timeout: isThorough ? 7_200_000 : 300_000 })

  const replies = [], exited = once(browser, "close")
  let unread = ""
  browser.stdio[4].setEncoding("utf8").on("data", data => {
    const messages = (unread + data).split("\0")
    unread = messages.pop()
    for (const message of messages.map(text => JSON.parse(text))) replies[message.id]?.(message)
  })

  async function send(method, params, sessionId) {
    const reply = new Promise(resolve => replies.push(resolve))
    browser.stdio[3].write(JSON.stringify({ id: replies.length - 1, method, params, sessionId }) + "\0")
    const { result, error } = await Promise.race([reply, exited.then(() => ({ error: "no browser" }))])
    if (error || result.exceptionDetails) throw new Error(JSON.stringify(error ?? result))
    return result
  }

  try {
    const { targetId } = await send("Target.createTarget", { url: "about:blank" })
    const { sessionId } = await send("Target.attachToTarget", { targetId, flatten: true })
    const tab = (method, params) => send(method, params, sessionId)
    await tab("Page.setBypassCSP", { enabled: true })
    await tab("Emulation.setDeviceMetricsOverride", { width: widest, height: 880, deviceScaleFactor: 1, mobile: false })
    await tab("Page.navigate", { url: `${origin}/window` })
    await until(tab, path => location.pathname == path, "/licenses.txt")
    await use(tab)
  } finally {
    browser.stdio[3].write(JSON.stringify({ id: replies.length, method: "Browser.close" }) + "\0")
    await exited
    await rm(profile, { recursive: true, force: true, maxRetries: 10 })
  }
}

async function run(tab, code, ...values) {
  const expression = `frames[0]?.eval(${JSON.stringify(`(${code})(...${JSON.stringify(values)})`)})`
  return (await tab("Runtime.evaluate", { expression, returnByValue: true })).result.value
}

async function until(tab, code, value) {
  for (let tries = 0; !await run(tab, code, value); tries++) {
    if (tries == 1000) throw new Error(`the page never had ${value}`)
    await sleep(20)
  }
}

// This runs in the page, and returns false if the button isn't there yet.
function press(label) {
  const button = [...document.querySelectorAll("button:enabled")]
    .find(button => (button.ariaLabel ?? button.textContent) == label)
  button?.click()
  return button != null
}

async function show(tab, { says, save, query = "", steps = [] }) {
  await run(tab, () => location.replace("/licenses.txt"))
  await until(tab, path => location.pathname == path, "/licenses.txt")
  await run(tab, save => save ? localStorage.setItem("progress", save) : localStorage.clear(), save)
  await run(tab, resize, 480)
  await run(tab, address => location.replace(address), `/${query}`)
  for (const step of steps) await (typeof step == "string" ? until(tab, press, step) : run(tab, step))
  await until(tab, words => document.body?.innerText.includes(words), says)
}

async function measureAt(tab, widths, tap) {
  if (!tap) return run(tab, `widths => widths.map(width => ((${resize})(width), (${measure})()))`, widths)
  const found = []
  for (const width of widths) {
    await run(tab, resize, width)
    const { x, y } = await run(tab, id => document.getElementById(id).getBoundingClientRect().toJSON(), tap)
    await tab("Input.dispatchTouchEvent", { type: "touchStart", touchPoints: [{ x: x + 15, y: y + 15 }] })
    await tab("Input.dispatchTouchEvent", { type: "touchEnd", touchPoints: [] })
    await until(tab, id => document.getElementById(id)?.checkVisibility(), "tapped-tip")
    found.push(await run(tab, measure))
  }

  return found
}

function report(where, faults) {
  for (const fault of new Set(faults)) {
    console.error(`${where}: ${fault}`)
    process.exitCode = 1
  }
}

// This runs in the page, once the first net has been imagined.
function inspectCords() {
  const faults = [], [twine, rope] = ["linen", "rope"].map(part => document.querySelector(`.find[data-part=${part}]`))
  const card = rope.getBoundingClientRect()
  if (innerWidth - document.documentElement.clientWidth != 15) faults.push("there is no scroll bar of 15 pixels")
  if (twine.getBoundingClientRect().right > card.left) faults.push("the twine isn't left of the rope")
  for (const shape of ["hare", "adder"]) {
    const { left, right } = rope.querySelector(`[aria-label=${shape}]`).getBoundingClientRect()
    if (left < card.left || right > card.right) faults.push(`the rope's ${shape} is cut off`)
  }

  return faults
}

async function checkFirstNet(tab) {
  await show(tab, firstNet)
  for (const width of [360, 366, 375, 752, 1223]) {
    const [{ faults }] = await measureAt(tab, [width])
    report(`the first net, width ${width}`, [...faults, ...await run(tab, inspectCords)])
  }
}

// The look's controls are larger for a finger.
async function usePointer(tab, pointer) {
  await tab("Emulation.setTouchEmulationEnabled", { enabled: pointer == "finger" })
  await until(tab, pointer => matchMedia("(pointer: coarse)").matches == (pointer == "finger"), pointer)
}

async function check(tab, font, bar) {
  await tab("Emulation.setScrollbarsHidden", { hidden: bar == "no scroll bar" })
  for (const [number, scene] of scenes.entries()) {
    await show(tab, scene)
    const rem = await run(tab, () => getComputedStyle(document.documentElement).fontSize)
    if (rem != `${font}px`) throw new Error(`the default font is ${rem}`)
    for (const pointer of scene.tap ? ["finger"] : ["mouse", "finger"]) {
      await usePointer(tab, pointer)

      // Up to 480 pixels, no text is smaller than it is there.
      const [{ sizes: usual }] = await measureAt(tab, [480], scene.tap)
      for (const { width, faults, sizes } of await measureAt(tab, widthsFor(scene, font, pointer), scene.tap)) {
        const shrunk = sizes.filter(({ size }, at) => size < usual[at].size)
        const where = `font ${font}, width ${width}, ${bar}, ${pointer}, scene ${number} (${scene.says})`
        report(where, [...faults, ...shrunk.map(({ name }) => `${name} is smaller`)])
      }
    }
  }
}

await Promise.all([
  withTab(16, checkFirstNet),
  ...Object.keys(edges).flatMap(font =>
    ["scroll bar", "no scroll bar"].map(bar => withTab(font, tab => check(tab, font, bar)))),
])

server.close()
