.book { display: grid; gap: 1.8rem; max-width: 52rem; margin-inline: auto; padding: clamp(1rem, 5vw, 3rem) }
header, h3, .epilogue { text-align: center }
h2 { outline: none; color: var(--madder); font-size: clamp(1.8rem, 5vw, 2.7rem) }
header p { margin-top: 0.4rem; font-style: italic }
section { display: grid; gap: 0.8rem; break-inside: avoid }
section p { font-size: 1.12rem }
h3 { color: var(--ink); font-size: 1.6rem }
h3 small { display: block; color: var(--madder); font-size: 0.78rem; letter-spacing: 0.16em; text-transform: uppercase }
section :global(.scene) { border: 3px solid var(--ink); border-radius: 4px; print-color-adjust: exact }
.leaf > p:first-of-type::first-letter { initial-letter: 2; margin-inline-end: 0.35rem; color: var(--madder); font-weight: 700 }
aside { padding: 0.8rem 1rem; border: 3px double #b23a2866; border-radius: 4px }
.braid { width: 13rem; margin-inline: auto; fill: none; stroke-width: 3; stroke-linecap: round }
footer { display: flex; flex-wrap: wrap; justify-content: center; gap: 0.6rem }

@media print {
  .book { display: block; padding: 0; background: none }
  section { margin-top: 1.5rem }
  footer { display: none }
}
