.morning { display: grid; grid-template-columns: minmax(0, 1fr) 27.5rem; gap: 1.4rem; align-items: start }
.tale, .aftermath { display: grid; gap: 0.7rem }
.titled h2 { color: var(--ink); text-shadow: 0 0 8px #fde9c0, 0 0 3px #fde9c0 }
article { display: grid; gap: 0.5rem; padding: 1rem 1.4rem 1.2rem; border-inline-start: 8px solid #4b8a42 }
article h3 { color: #2f6a2c; font-size: 1.6rem }
article p { font-size: 1.05rem }
.capture { border-color: var(--madder) }
.capture h3 { color: var(--madder) }
.gift { padding: 0.8rem 1rem }
.ending { padding: 0.8rem 1rem; box-shadow: 0 0 0 3px var(--gold), 0 0 24px #f2c14e66; line-height: 1.35; text-align: center }
.ending h3 { color: var(--madder); font-size: 1.6rem }
.primary { min-height: 2.9rem }

.reasons { display: grid; gap: 0.5rem; padding: 0.6rem 0.8rem 0.8rem; border-radius: 12px; background: var(--panel) }
.reasons ul { display: grid; gap: 0.3rem; margin: 0; padding: 0; list-style: none }
.reasons li { --picture-size: 38px; display: flex; align-items: center; gap: 0.6rem; padding: 0.25rem 0.6rem; border-radius: 8px; background: var(--parchment); color: var(--ink) }
.reasons li div { display: grid; flex: 1; line-height: 1.2 }
.reasons small, .reasons i { color: inherit; font-size: 0.82rem }
.reasons p { font-size: 0.95rem; line-height: 1.35 }

/* In px, unlike the night's, since the tale can wrap to whatever room it has. */
@media (max-width: 1180px) {
  .morning { grid-template-columns: minmax(0, 1fr) }
}

/* Here style.css takes the heading off its scene. */
@media (max-width: 720px) {
  .titled h2 { color: inherit; text-shadow: none }
}
