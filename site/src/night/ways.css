.ways { display: grid; gap: 0.5rem; padding: 0.6rem 0.8rem 0.8rem; border-radius: 12px; background: var(--panel) }
header { display: flex; flex-wrap: wrap; justify-content: space-between; align-items: center }
.tomorrow { --token-size: 27px; display: flex; align-items: center; gap: 0.4rem; color: var(--dim); font-size: 0.85rem }
.tomorrow :global(.token:not(.seen)) { background: var(--parchment) }
.shapes { display: grid; grid-template-columns: repeat(4, minmax(0, 1fr)); gap: 0.5rem }

.way {
  --picture-size: 62px;
  display: grid;
  justify-items: center;
  gap: 0.1rem;
  padding: 0.4rem 0 0.45rem;
  border-radius: 10px;
  background: #343a5c;
  color: #d5d3e2;
  line-height: 1.25;
  transition: background 0.5s, box-shadow 0.15s;
}

.way:not(.revealed) :global(.picture) { filter: brightness(0) invert(0.62); opacity: 0.6 }
.revealed { background: var(--vellum); color: var(--ink) }
.way:hover { box-shadow: 0 0 0 2px #f0813088 }
.way[aria-pressed="true"] { box-shadow: 0 0 0 3px var(--flame), 0 0 18px #f0813066 }
small { color: inherit; font-size: 0.8rem }
.revealed small { padding-inline: 0.6rem; border-radius: 1rem; color: #fff }
.is-safe { background: #2f7030 }
.is-risky { background: #8f5c00 }
.is-doomed { background: var(--madder) }
.counsel { display: grid; align-items: center; min-height: 2.6em; font-size: 0.95rem; line-height: 1.3 }
.primary { min-height: 2.7rem }

@media (width < 22.5em) {
  .shapes { grid-template-columns: repeat(2, minmax(0, 1fr)) }
}
