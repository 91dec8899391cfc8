.prologue {
  display: grid;
  gap: 1.4rem;
  justify-items: center;
  align-content: center;
  max-width: 66rem;
  min-height: 100dvh;
  margin-inline: auto;
  padding: 1.5rem 1rem;
  text-align: center;
}

h1 { color: var(--gold); font-size: clamp(2.2rem, 6vw, 3.8rem); line-height: 1 }
.lead { max-width: 46rem; font-size: 1.2rem }
button { min-height: 3.2rem; padding-inline: 2.2rem; font-size: 1.2rem }
