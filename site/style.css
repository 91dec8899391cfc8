@import "stet/look";

@palette { color: #e8883a; gray: warm }

:root {
  --ink: #231a17;
  --vellum: #f1e4c6;
  --gold: #f2c14e;
  --night: #11131f;
  --font-sans: "Iowan Old Style", "Palatino Linotype", Palatino, Charter, Georgia, "Liberation Serif", serif;
  --font-heading: var(--font-sans);
  --font-size: 17px;
  --radius: 8px;
}

:root, .page { background: var(--night) }
h1, h2, h3 { font-weight: 600; letter-spacing: 0.01em }
button { font-size: 1rem }

/* Scenes. */
.scene { display: block; width: 100%; border-radius: 12px; overflow: hidden }

.by-night {
  --far: #2b315c;
  --near: #141830;
  --ground: #1d1b2b;
  --pale: #5a6b9c;
  background: linear-gradient(#212a55, #4b477a 80%);
}

@media (prefers-reduced-motion: no-preference) {
  .fitted { animation: drop-in 0.35s ease-out backwards }
}

@keyframes drop-in { from { translate: 0 -14px; opacity: 0 } }

/* Drawings. A pigment fills a shape, and colors a strand. */
.inked { fill: none; stroke: var(--ink); stroke-width: 2.4; stroke-linecap: round; stroke-linejoin: round }
.picture { width: var(--picture-size, 2rem); height: var(--picture-size, 2rem); flex: none; overflow: visible }
.ink { color: var(--ink) }
.bone { color: #f7edd5 }
.gold { color: #f2c14e }
.ochre { color: #d9a05b }
.wood { color: #b58455 }
.bark { color: #80573a }
.clay { color: #cc7448 }
.flame { color: #f08130 }
.coral { color: #ee9078 }
.madder { color: #c24634 }
.heather { color: #9a72a8 }
.woad { color: #4f81ad }
.ice { color: #c9dfe3 }
.slate { color: #94a5b1 }
.iron { color: #6b7683 }
.moss { color: #76a05a }
.ink, .bone, .gold, .ochre, .wood, .bark, .clay, .flame, .coral, .madder, .heather, .woad, .ice, .slate, .iron, .moss { fill: currentColor }
