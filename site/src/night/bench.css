.bench { display: grid; gap: 0.45rem }
header { display: flex; flex-wrap: wrap; justify-content: space-between; align-items: baseline; column-gap: 1rem }
.remaining { color: var(--dim) }
.kinds { display: grid; grid-template-columns: repeat(4, 1fr); gap: 0.6rem }
.kind { display: grid; gap: 0.5rem; align-content: start }

.tile {
  --picture-size: 46px;
  --token-size: 27px;
  position: relative;
  display: grid;
  grid-template-columns: auto 1fr;
  grid-template-rows: auto minmax(27px, auto);
  align-items: center;
  gap: 0 0.4rem;
  padding: 0.5rem 0.2rem 0.35rem 0.45rem;
  border-radius: 10px;
  background: #b9ad97;
  color: var(--ink);
  text-align: start;
  transition: background 0.15s, box-shadow 0.15s;
}

.tile > :global(.picture) { grid-row: span 2 }
.tile b { font-size: 0.95rem; line-height: 1.15 }
.tile small { display: flex; align-items: center; gap: 2px; color: inherit; font-size: 0.74rem }
.tile > span { position: absolute; top: -8px; right: 8px; display: flex }
.tile:hover { background: var(--parchment) }
.tile[aria-pressed="true"] { background: var(--vellum); box-shadow: 0 0 0 3px var(--flame), 0 0 18px #f0813066 }
.secret { padding: 0 0.45rem; border-radius: 1rem; background: #3d4690; color: #fff; font-size: 0.72rem; line-height: 1.35 }

/* A tile that is short of room puts "slipped by" on two lines, and keeps its shapes on one. */
.tile :global(.tokens) { flex-wrap: nowrap }

footer { display: flex; justify-content: space-between; align-items: center; gap: 1rem; min-height: 3.2rem; margin-top: 0.4rem }
footer button { flex: none; min-height: 2.7rem; padding-inline: 1.6rem }
.advice { line-height: 1.3 }

/* In em, since four tiles in a row need room for their words. */
@media (max-width: 45em) {
  .kinds { grid-template-columns: 1fr }
  .kind { grid-template-columns: 1fr 1fr; row-gap: 0.3rem }
  .kind h4 { grid-column: span 2 }
  .tile { --picture-size: 38px }
}

@media (width < 22.5em) {
  .kind { grid-template-columns: 1fr; row-gap: 0.5rem }
  .kind h4 { grid-column: auto }
}
