#!/usr/bin/env node
// Checks that every screen and question fits, with the usual default font and a larger one, with a
// scroll bar and without. The fullest night is measured at every width, and with --every-width so is
// every screen and question.
//
// A new screen goes in fit/scenes.mjs, and a new breakpoint in fit/widths.mjs.
import { withServer, withTab } from "./fit/browser.mjs"
import * as inPage from "./fit/in_page.mjs"
import { scenes } from "./fit/scenes.mjs"
import { edges, everyWidth, missedBreakpoints } from "./fit/widths.mjs"

const isThorough = process.argv.includes("--every-width")

function widthsFor(scene, font, pointer) {
  const isSwept = isThorough ? !scene.tap : scene.isFullest && pointer == "mouse"
  return isSwept ? everyWidth(font) : [...edges[font], ...scene.moreWidths?.[font] ?? []]
}

async function measureAt(tab, widths, scene) {
  if (!scene.tap) return tab.runAtEach(widths, inPage.measure)
  const found = []
  for (const width of widths) {
    await tab.run(inPage.resize, width)
    await tab.tap(scene.tap)
    await tab.until(inPage.isShown, "tapped-tip")
    found.push(await tab.run(inPage.measure))
  }

  return found
}

function report(where, faults) {
  for (const fault of new Set(faults)) {
    console.error(`${where}: ${fault}`)
    process.exitCode = 1
  }
}

async function checkScene(tab, scene, { font, hasBar, pointer }, name) {
  const widths = widthsFor(scene, font, pointer)
  const [{ sizes: usual }, ...measured] = await measureAt(tab, [480, ...widths], scene)
  const inspected = hasBar && scene.besideBar ? await tab.runAtEach(widths, scene.besideBar) : []
  for (const [at, { width, faults, sizes, isTall, barWidth }] of measured.entries()) {
    const where = `font ${font}, width ${width}, ${hasBar ? "" : "no "}scroll bar, ${pointer}, ${name}`
    report(where, [...faults, ...inspected[at] ?? []])

    // Up to 480 pixels, no text is smaller than it is there.
    const shrunk = sizes.filter(({ size }, mark) => size < usual[mark].size)
    report(where, shrunk.map(text => `${text.name} is smaller`))

    // If the scroll bar took no room, its faults would be missed. For a finger, a dialog hides it.
    const needsBar = hasBar && isTall && pointer == "mouse"
    if (needsBar && barWidth != 15) report(where, ["there is no scroll bar of 15 pixels"])
  }
}

async function checkScenes(tab, font, hasBar) {
  for (const [number, scene] of scenes.entries()) {
    await tab.show(scene)
    const rem = await tab.run(inPage.defaultFont)
    if (rem != `${font}px`) throw new Error(`the default font is ${rem}`)

    // The look's controls are larger for a finger.
    for (const pointer of scene.tap ? ["finger"] : ["mouse", "finger"]) {
      await tab.usePointer(pointer)
      await checkScene(tab, scene, { font, hasBar, pointer }, `scene ${number} (${scene.says})`)
    }
  }
}

const timeout = isThorough ? 7_200_000 : 300_000

report("edges, in test/fit/widths.mjs", missedBreakpoints())

await withServer(process.env.SITE, origin => Promise.all(
  Object.keys(edges).flatMap(font => [true, false].map(hasBar =>
    withTab({ origin, font, hasBar, timeout }, tab => checkScenes(tab, font, hasBar)))),
))
