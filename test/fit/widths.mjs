// The widths that are measured.

// For each default font, the least width, and then the widths on either side of a change of layout.
export const edges = {
  16: [320, 359, 360, 480, 481, 720, 721, 859, 860, 1180, 1181, 1759, 1760],
  20: [360, 449, 450, 480, 481, 600, 720, 721, 860, 900, 901, 1074, 1075, 1181, 1475, 1476, 1759, 1760],
}

// By this width the page has stopped growing, with either font.
export const widest = 2220

export function everyWidth(font) {
  const [least] = edges[font]
  return Array.from({ length: widest - least + 1 }, (_, at) => least + at)
}
