.help { width: min(42rem, 100vw - 1.5rem); max-width: none; background: var(--vellum); color: var(--ink) }
h2 { outline: none; color: var(--madder); font-size: 1.7rem; text-align: center }
ol { display: grid; gap: 0.9rem; margin: 1rem 0; padding: 0; list-style: none }
li { --picture-size: clamp(2.6rem, 10vw, 4.2rem); display: flex; align-items: center; gap: 1rem }
.legend { display: flex; flex-wrap: wrap; justify-content: center; gap: 0.3rem 0.9rem; margin: 0 0 1rem; padding: 0 }
.legend li { --picture-size: 2.3rem; flex-direction: column; gap: 0; font-size: 0.85rem }
p { color: inherit; line-height: 1.35 }
button { display: flex; min-height: 2.7rem; margin-inline: auto; padding-inline: 2rem }
