.ledger { container-type: inline-size; display: grid; gap: 0.3rem; padding: 0.6rem 0.8rem 0.7rem; border-radius: 12px; background: var(--panel) }
header { display: flex; flex-wrap: wrap; justify-content: space-between; align-items: center; column-gap: 0.6rem; min-height: 30px }
.sightings { --token-size: 27px; display: flex; align-items: center; gap: 0.4rem; color: var(--dim); font-size: 0.85rem }
.shelf { display: grid; grid-template-columns: 1fr; gap: 0.2rem }
h4 { font-size: 0.6rem; letter-spacing: 0.06em }
p { margin-top: 0.15rem; color: var(--dim); font-size: 0.82rem; line-height: 1.3 }

/* It is always there, so that its warning is announced, but takes no room until then. */
[role="status"] { display: contents }

/* Faint boxes stand for the parts that the gods have yet to find. */
ol {
  display: grid;
  grid-template-columns: repeat(4, minmax(0, 1fr));
  margin: 0;
  padding: 0;
  background: linear-gradient(90deg, #0000 2px, #ffffff0a 0 calc(100% - 2px), #0000 0) 0 / 25%;
  list-style: none;
}

.find {
  --picture-size: 32px;
  --token-size: 28px;
  display: grid;
  grid-template: "name name" "picture flaws" 38px / auto 1fr;
  align-items: center;
  margin-inline: 2px;
  overflow: hidden;
  border-radius: 6px;
  background: var(--parchment);
  color: var(--ink);
  transition: background 0.15s;
}

.find > :global(.picture) { margin-inline: 2px }
.find small { grid-area: name; color: inherit; font-size: 0.74rem; font-weight: 600; line-height: 1.4; text-align: center; white-space: nowrap }
.flaws { grid-area: flaws; display: flex; justify-content: center; align-items: center; align-self: stretch; border-start-start-radius: 8px; background: #fff7 }
.flaws :global(.tokens) { flex-wrap: nowrap; gap: 0 }
.slipped { background: #9fdc86; outline: 2px dashed #eaffdf }

@media (max-width: 480px) {
  .ledger { padding-inline: 0.4rem }
  .find { --picture-size: 24px; --token-size: 23px }
  .find small { font-size: 0.64rem }
}

/* A shelf's label is above it, unless there is room beside it. Four parts and a label need 333px,
   and a scroll bar can leave less. Without one the ledger has all but 32px of the window, and a
   phone keeps its labels at the side. */
@media (width >= 22.5em) {
  @container (width >= min(333px, 100vw - 33px)) {
    .shelf { grid-template-columns: 1.1rem 1fr }
    h4 { writing-mode: vertical-rl; rotate: 180deg; text-align: center }
  }
}

/* A shelf stays one row, so that the newest part is still on the left. */
@media (width < 22.5em) {
  .find { grid-template: "name" 1fr "picture" 28px "flaws" 28px / minmax(0, 1fr) }
  .find > :global(.picture) { margin-inline: auto }
  .find small { padding-top: 2px; line-height: 1.15; white-space: normal; overflow-wrap: anywhere }
  .flaws { border-radius: 0 }
}
