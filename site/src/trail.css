.trail { display: flex; flex-wrap: wrap; justify-content: center; align-items: center; gap: 0.2rem 0.8rem }
ol { display: flex; gap: 6px; margin: 0; padding: 0; background: linear-gradient(#4a5078, #4a5078) center / 100% 2px no-repeat; list-style: none }

li, .outcome { display: grid; place-content: center; width: 32px; height: 32px; border-radius: 50% }
li { background: #2a2f4e; color: var(--dim); font-size: 0.9rem; cursor: default }
li[aria-current="step"] { box-shadow: 0 0 0 2px var(--flame); color: var(--gold) }
.outcome { --picture-size: 25px; background: #d5ecc0 }
.caught { background: #f0a596; box-shadow: inset 0 0 0 3px var(--madder) }
.captures { color: var(--dim); font-size: 0.9rem; white-space: nowrap }

/* One line fits above the row on a phone. A tap goes through to whatever the words cover. */
:global(#tapped-tip) { pointer-events: none }
[role="tooltip"] { max-width: none }

@media (width < 22.5em) {
  ol { gap: 2px }
  li, .outcome { width: 30px; height: 30px }
}
