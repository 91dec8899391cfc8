@import "stet/look";

@palette { color: #e8883a; gray: warm }

:root {
  --ink: #231a17;
  --vellum: #f1e4c6;
}

/* Drawings. A pigment fills a shape, and colors a strand. */
.inked { fill: none; stroke: var(--ink); stroke-width: 2.4; stroke-linecap: round; stroke-linejoin: round }
.picture { width: var(--picture-size, 7rem); height: var(--picture-size, 7rem); flex: none; overflow: visible }
.ink { color: var(--ink) }
.bone { color: #f7edd5 }
.gold { color: #f2c14e }
.ochre { color: #d9a05b }
.wood { color: #b58455 }
.bark { color: #80573a }
.clay { color: #cc7448 }
.flame { color: #f08130 }
.coral { color: #ee9078 }
.madder { color: #c24634 }
.heather { color: #9a72a8 }
.woad { color: #4f81ad }
.ice { color: #c9dfe3 }
.slate { color: #94a5b1 }
.iron { color: #6b7683 }
.moss { color: #76a05a }
.ink, .bone, .gold, .ochre, .wood, .bark, .clay, .flame, .coral, .madder, .heather, .woad, .ice, .slate, .iron, .moss { fill: currentColor }
