.shed { display: grid; gap: 0.7rem; padding-top: 1rem; text-align: center }
h2 { color: var(--gold); font-size: 2rem }
p { color: var(--dim) }
ul { display: grid; gap: 0.7rem; margin: 0.4rem 0; padding: 0; list-style: none }
.invented { grid-template-columns: repeat(auto-fill, minmax(min(23rem, 100%), 1fr)); text-align: start }
.invented li { display: grid; padding: 0.8rem 1rem }
.missing { grid-template-columns: repeat(auto-fill, minmax(9rem, 1fr)) }
.missing li { --picture-size: 4rem; display: grid; justify-items: center; align-content: start; gap: 0.5rem; padding: 0.8rem 0.6rem; border-radius: 12px; background: var(--panel); color: var(--dim); font-size: 0.88rem; line-height: 1.25 }
.missing :global(.picture) { filter: brightness(0) invert(0.62); opacity: 0.5 }
