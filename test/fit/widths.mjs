// The widths that are measured.
import { readFileSync, readdirSync } from "node:fs"

// For each default font, the least width, and then the widths on either side of a change of layout.
// The top of site/style.css says what changes at each.
export const edges = {
  16: [320, 359, 360, 480, 481, 720, 721, 859, 860, 1180, 1181, 1759, 1760],
  20: [360, 449, 450, 480, 481, 600, 720, 721, 860, 900, 901, 1074, 1075, 1180, 1181, 1475, 1476, 1759, 1760],
}

// By this width the page has stopped growing, with either font.
export const widest = 2220

export function everyWidth(font) {
  const [least] = edges[font]
  return Array.from({ length: widest - least + 1 }, (_, at) => least + at)
}

// Says which of the style sheets' breakpoints `edges` doesn't have on both sides.
export function missedBreakpoints() {
  const inSrc = readdirSync("site/src", { recursive: true }).filter(name => name.endsWith(".css"))
  return ["site/style.css", ...inSrc.map(name => `site/src/${name}`)].flatMap(sheet => {
    const queries = readFileSync(sheet, "utf8").match(/@media[^{]*/g) ?? []
    const conditions = queries.join().match(/\([^()]*width[^()]*\)/g) ?? []
    return conditions.flatMap(condition => Object.keys(edges).flatMap(font => {
      const missed = sidesOf(condition, font).filter(width => !edges[font].includes(width))
      return missed.map(width => `font ${font} lacks ${width}, for ${condition} in ${sheet}`)
    }))
  })
}

function sidesOf(condition, font) {
  const found = condition.match(/^\((max-width:|min-width:|width <|width >=) ([\d.]+)(px|em)\)$/)
  if (!found) throw new Error(`can't tell where ${condition} changes`)
  const [, test, size, unit] = found, width = size * (unit == "em" ? font : 1)
  return test == "max-width:" ? [width, width + 1] : [width - 1, width]
}
