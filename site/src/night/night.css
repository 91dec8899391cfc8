.night { display: grid; grid-template-columns: minmax(0, 1fr) 27.5rem; gap: 1.4rem; align-items: start }
.camp, .plans { display: grid; gap: 0.7rem }

/* In em, since the bench needs room for its words beside the gods' shelves. */
@media (max-width: 73.75em) {
  .night { grid-template-columns: minmax(0, 1fr) }
}

@media (min-width: 53.75em) and (max-width: 73.75em) {
  .plans { grid-template-columns: 27.5rem minmax(0, 1fr); align-items: start }
}

/* On a phone the bench is long, so the smoke stays in sight while it scrolls. */
@media (max-width: 720px) and (min-height: 600px) {
  .titled { position: sticky; z-index: 2; top: -3.2rem; margin-inline: -0.5rem; padding: 0 0.5rem 0.3rem; background: var(--night) }

  /* A button that gets the focus is scrolled clear of the smoke, which is about 42vw high. */
  .camp :global(button) { scroll-margin-top: calc(42vw + 1rem) }
}
