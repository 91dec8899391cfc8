// The screens and questions that are measured. To add one, add it to `scenes`, at the end of this file.
import { readFileSync } from "node:fs"
import { inspectCords, refuseCopies, refuseSaves, saveElsewhere } from "./in_page.mjs"

// Each night's traps, and then its flight. By the Falls the gods have every part and have seen every
// shape, and there they catch him in a net.
const nights = [
  "chain stones gold gate, rope log gold bough, hare",
  "horsehair anvil honey gate, horsehair log herring gate, mare",
  "chain pot herring gate, rope stones herring gate, chain stones honey bough, salmon",
  "linen log herring gate, linen pot herring gate, fly",
  "linen stones honey jaws, adder",
  "linen pot gold bough, linen anvil herring bough, rope anvil gold bough, crone",
  "rope pot herring bough, chain pot herring bough, chain pot honey bough, seal",
  "horsehair log herring gate, rope stones herring gate, horsehair log herring bough, falcon",
  "linen pot herring drawstring, chain pot apple jaws, chain stones apple drawstring, salmon",
]

const moves = nights.flatMap(night => [...night.split(", ").map(move), "make_camp"]).slice(0, -1)

function move(words) {
  const [cord, weight, bait, hinge] = words.split(" ")
  return weight ? { imagine: { cord, weight, bait, hinge } } : { flee: words }
}

function saveAfter(count) {
  const journal = { seed: 79, rules: "nets", moves: moves.slice(0, count) }
  return JSON.stringify({ journal, tools: ["clothes_peg", "rolling_pin"] })
}

const finished = saveAfter(moves.length)

// Two sagas from before nets. In the second, the fen's three traps reveal no way out.
const free = `{"journal": ${readFileSync("site/src/rules/old_saves/free.json", "utf8")}}`
const cornered = JSON.stringify({ journal: { seed: 392, moves: [
  move("rope log honey gate"), move("hare"), "make_camp",
  ...["linen anvil herring jaws", "horsehair anvil herring jaws", "horsehair anvil herring gate"].map(move),
] } })

const everyTool = JSON.stringify({ journal: { seed: 79 }, tools: `basket swing tongs lasso cradle scales
  padlock key_ring sieve fiddle shears purse loom umbrella clothes_peg net rolling_pin bell quern anchor
  candle comb fork mirror`.split(/\s+/) })

// A scene may have any of these, and needs `says`.
//
//   save, query   What the browser has saved, and the query that the page is opened with.
//   steps         What is done next. Each is a button's label, or a function from in_page.mjs.
//   says          Words that the page must then have.
//   tap           The id of a night to tap. It's then that night's words that are measured.
//   isFullest     Whether it's measured at every width even without --every-width.
//   moreWidths    For a default font, widths to measure besides the edges.
//   besideBar     A function from in_page.mjs that finds more faults, where there is a scroll bar.
export const scenes = [
  { says: "Light the fire" },
  { says: "That link names no road", query: "?road=loki" },
  { says: "Stay free for nine nights", query: "?road=2027" },
  {
    says: "holds in a net",
    query: "?road=2027",
    steps: ["To the fire", "linen twine", "driftwood log", "herring", "drawstring", "Imagine it"],
    moreWidths: { 16: [366, 375, 752, 1223] },
    besideBar: inspectCords,
  },
  { says: "The first night", save: saveAfter(0), tap: "night-0" },
  { says: "The first night", save: saveAfter(0), tap: "night-8" },
  { says: "can’t be read", save: `{"tools": ["net", 7]}`, query: "?road=999999" },
  { says: "Give up this saga?", save: saveAfter(1), query: "?road=999999" },
  { says: "Erase this saga?", save: finished, steps: ["Start over"] },
  { says: "Nothing is written yet", save: saveAfter(0), steps: ["The saga"] },
  { says: "Try this road again", save: finished, steps: ["The saga"] },
  { says: "Still to be invented", save: finished, steps: ["The tools"] },
  { says: "24 of 24", save: everyTool, steps: ["The tools"] },
  { says: "Loki goes free", save: free },
  { says: "You must run as yourself", save: cornered },
  { says: "This game isn’t saved", save: cornered, steps: ["The flight", refuseSaves, "Flee in his own skin"] },
  { says: "copy it by hand", save: free, steps: ["The saga", refuseCopies, "Copy a link to this road"] },
  { says: "wasn’t followed", save: free, query: "?road=999999", steps: ["The flight", saveElsewhere, "Erase it"] },
  ...moves.flatMap(({ flee }, at) => flee ? [
    { says: "Ways out of here", save: saveAfter(at), isFullest: at == moves.length - 1 },
    { says: "What the gods built", save: saveAfter(at + 1) },
  ] : []),
]
