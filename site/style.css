@import "stet/look";

/* These are the widths at which the layout changes, in all of the sheets. CSS can't name them.

   One in em grows with the browser's default font, and is for a layout that needs room for its
   words. One in px stays where it is. So 45em and 720px are not the same width, though they meet
   with the usual font, and nor are 73.75em and 1180px.

     Width           Font of 16   Font of 20   What changes
     under 22.5em    360          450          The controls wrap, and tiles and shelves are stacked
     up to 480px     480          480          The pictures of tools and of the gods' parts shrink
     up to 720px     720          720          A scene's heading goes above it, and the smoke sticks
     up to 45em      720          900          The bench has a row for each kind, not a column
     from 53.75em    860          1075         The ways out are beside the gods' shelves
     up to 1180px    1180         1180         The morning is one column
     up to 73.75em   1180         1475         The night is one column
     from 1760px     1760         1760         A tall window is zoomed in

   `edges` in test/fit/widths.mjs has to have both sides of each, and test/fit.mjs fails until it does. */

@palette { color: #e8883a; gray: warm }

:root {
  --ink: #231a17;
  --vellum: #f1e4c6;
  --parchment: #d6c9ad; /* What a part or a shape is drawn on, where that isn't vellum. */
  --ember: #54261f; /* What a notice or a warning is written on. */
  --gold: #f2c14e;
  --flame: #f08130;
  --madder: #b23a28;
  --night: #11131f;
  --panel: #1c2036;
  --dim: #b4b1c4;
  --font-sans: "Iowan Old Style", "Palatino Linotype", Palatino, Charter, Georgia, "Liberation Serif", serif;
  --font-heading: var(--font-sans);
  --font-size: 17px;
  --radius: 8px;
}

@media screen { :root, body, .page { background: var(--night) } }
h1, h2, h3, h4, p { margin-block: 0 }
h1, h2, h3 { font-weight: 600; letter-spacing: 0.01em }
h3 { color: var(--gold); font-size: 1.15rem }
h4 { color: var(--dim); font-size: 0.72rem; font-weight: 600; letter-spacing: 0.14em; text-transform: uppercase }
button { font-size: 1rem }
.page { min-height: 100dvh }

/* Scenes. */
.scene { display: block; width: 100%; border-radius: 12px; overflow: hidden }

/* A heading that lies over the corner of its scene. */
.titled { position: relative }
.titled h2 { position: absolute; z-index: 1; top: 0.7rem; left: 1rem; outline: none; font-size: 1.6rem; line-height: 1.15; text-shadow: 0 1px 6px #000 }
.titled h2 small { display: block; color: inherit; font-size: 1rem; font-style: italic; font-weight: 400 }

@media (max-width: 720px) {
  .titled h2 { position: static; margin-bottom: 0.5rem }
}

.by-night {
  --far: #2b315c;
  --near: #141830;
  --ground: #1d1b2b;
  --pale: #5a6b9c;
  background: linear-gradient(#212a55, #4b477a 80%);
}

.by-dawn {
  --far: #dfa183;
  --near: #a8776f;
  --ground: #a6a665;
  --pale: #fbeedd;
  background: linear-gradient(#f8dfae, #f6bd8a 75%);
}

.vellum { border-radius: 12px; background: var(--vellum); color: var(--ink) }

@media (prefers-reduced-motion: no-preference) {
  .fitted { animation: drop-in 0.35s ease-out backwards }

  /* Whatever would give away how the chase ends waits until it has been acted out. */
  .after-chase { animation: appear 0.5s 2.1s ease-out backwards }
}

@keyframes appear { from { opacity: 0 } }
@keyframes drop-in { from { translate: 0 -14px; opacity: 0 } }

/* Drawings. A pigment fills a shape, and colors a strand. */
.inked { fill: none; stroke: var(--ink); stroke-width: 2.4; stroke-linecap: round; stroke-linejoin: round }
.picture { width: var(--picture-size, 2rem); height: var(--picture-size, 2rem); flex: none; overflow: visible }
.ink { color: var(--ink) }
.bone { color: #f7edd5 }
.gold { color: #f2c14e }
.ochre { color: #d9a05b }
.wood { color: #b58455 }
.bark { color: #80573a }
.clay { color: #cc7448 }
.flame { color: #f08130 }
.coral { color: #ee9078 }
.madder { color: #c24634 }
.heather { color: #9a72a8 }
.woad { color: #4f81ad }
.ice { color: #c9dfe3 }
.slate { color: #94a5b1 }
.iron { color: #6b7683 }
.moss { color: #76a05a }
.ink, .bone, .gold, .ochre, .wood, .bark, .clay, .flame, .coral, .madder, .heather, .woad, .ice, .slate, .iron, .moss { fill: currentColor }
