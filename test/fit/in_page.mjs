// Every function that runs in the page. Each is sent there as its own text, so it can't use anything
// else in this file.

// Reaching a scene.

export const leaveFor = address => location.replace(address)
export const isAt = path => location.pathname == path
export const setSave = save => save ? localStorage.setItem("progress", save) : localStorage.clear()
export const hasWords = words => document.body?.innerText.includes(words)
export const refuseSaves = () => { Storage.prototype.setItem = () => { throw new DOMException("", "QuotaExceededError") } }
export const refuseCopies = () => { navigator.clipboard.writeText = () => Promise.reject(new DOMException("", "NotAllowedError")) }
export const saveElsewhere = () => localStorage.setItem("progress", `{"journal": {"seed": 5}}`)

// Returns false if the button isn't there yet.
export function press(label) {
  const button = [...document.querySelectorAll("button:enabled")]
    .find(button => (button.ariaLabel ?? button.textContent) == label)
  button?.click()
  return button != null
}

// The window, and what is in it.

export const defaultFont = () => getComputedStyle(document.documentElement).fontSize
export const hasPointer = pointer => matchMedia("(pointer: coarse)").matches == (pointer == "finger")
export const boxOf = id => document.getElementById(id).getBoundingClientRect().toJSON()
export const isShown = id => document.getElementById(id)?.checkVisibility()

// A wide window is zoomed in if it's 880 high, which leaves it less room.
export function resize(width) {
  Object.assign(frameElement, { width, height: width < 1760 ? 600 : 880 })
  if (innerWidth != width) throw new Error(`the window is ${innerWidth} wide`)
}

// Measuring.

// Finds the marks that are cut off, spill out or overlap. A mark is a line of words, a small picture
// or one of the nine nights.
export function measure() {
  scrollTo(0, 0)
  const top = document.querySelector("dialog[open], #tapped-tip") ?? document.documentElement
  const marks = [], sizes = [], faults = []
  const shows = element => element.checkVisibility() && !element.closest(".sr-only")
  const texts = document.createTreeWalker(top, NodeFilter.SHOW_TEXT)
  while (texts.nextNode()) {
    const { currentNode: node } = texts, element = node.parentElement, range = new Range()
    if (!node.data.trim() || !shows(element)) continue
    const name = `"${node.data.trim().slice(0, 30)}"`, style = getComputedStyle(element)
    sizes.push({ name, size: parseFloat(style.fontSize) })
    range.selectNodeContents(node)

    // A line's box is taller than its letters.
    for (const { left, right, top, bottom, height } of range.getClientRects()) {
      const slack = style.writingMode == "horizontal-tb" ? height / 6 : 0
      marks.push({ name, node, element, left, right, top: top + slack, bottom: bottom - slack })
    }
  }

  for (const element of [...top.querySelectorAll(".picture, .trail li")].filter(shows)) {
    const name = element.closest("[aria-label]")?.ariaLabel ?? "a picture"
    marks.push({ name, node: element, element, ...element.getBoundingClientRect().toJSON() })
  }

  // What is in a box has to be inside whatever clips it, and whatever is painted behind it. Only a
  // badge such as "secret" may straddle the edge of what it's pinned to.
  const frames = new Map([[top, []]])
  function framesOf(box) {
    if (frames.has(box)) return frames.get(box)
    const style = getComputedStyle(box), clips = style.overflowX != "visible"
    const found = framesOf(box.parentElement).filter(frame => frame.clips || style.position != "absolute")
    if (clips || style.backgroundColor != "rgba(0, 0, 0, 0)") {
      found.push({ box, clips, ...box.getBoundingClientRect().toJSON() })
    }

    frames.set(box, found)
    return found
  }

  const screenWidth = document.documentElement.clientWidth
  if (top.scrollWidth > top.clientWidth) faults.push("it scrolls sideways")
  for (const [at, mark] of marks.entries()) {
    if (mark.left < 0 || mark.right > screenWidth) faults.push(`${mark.name} is off the screen`)
    for (const { box, left, right, top, bottom } of framesOf(mark.element)) {
      const beyond = Math.max(left - mark.left, mark.right - right, top - mark.top, mark.bottom - bottom)
      if (beyond > 0.5) faults.push(`${mark.name} spills out of ${box.localName}.${box.classList[0] ?? ""}`)
    }

    for (const other of marks.slice(0, at)) {
      const across = Math.min(mark.right, other.right) - Math.max(mark.left, other.left)
      const down = Math.min(mark.bottom, other.bottom) - Math.max(mark.top, other.top)
      if (across > 0.5 && down > 0.5 && !other.node.contains(mark.node) && !mark.node.contains(other.node)) {
        faults.push(`${mark.name} overlaps ${other.name}`)
      }
    }
  }

  const isTall = document.documentElement.scrollHeight > innerHeight
  return { width: innerWidth, faults, sizes: innerWidth <= 480 ? sizes : [], isTall, barWidth: innerWidth - screenWidth }
}

// The gods' cords, once the first net has been imagined. This takes in the ring round a shape,
// which a phone with no scroll bar may trim (README.md, Limits).
export function inspectCords() {
  const faults = [], [twine, rope] = ["linen", "rope"].map(part => document.querySelector(`.find[data-part=${part}]`))
  const card = rope.getBoundingClientRect()
  if (twine.getBoundingClientRect().right > card.left) faults.push("the twine isn't left of the rope")
  for (const shape of ["hare", "adder"]) {
    const { left, right } = rope.querySelector(`[aria-label=${shape}]`).getBoundingClientRect()
    if (left < card.left || right > card.right) faults.push(`the rope's ${shape} is cut off`)
  }

  return faults
}
