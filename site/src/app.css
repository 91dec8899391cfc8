.masthead, main { max-width: 88rem; margin-inline: auto; padding-inline: clamp(0.6rem, 2vw, 1.2rem) }
.masthead { display: flex; flex-wrap: wrap; justify-content: space-between; align-items: center; gap: 0.4rem 1rem; padding-block: 0.6rem }
main { padding-bottom: 1.2rem }
main :global([role="tabpanel"]) { margin: 0; padding: 0 }
.controls { display: flex; align-items: center; gap: 0.3rem }
h1 { color: var(--gold); font-size: 1.35rem }
.masthead :global([role="tablist"]) { margin: 0 0.6rem 0 0; border: 0; box-shadow: none }
.notice { margin-bottom: 0.6rem; padding: 0.4rem 1rem; border-radius: 8px; background: var(--ember); color: var(--vellum); text-align: center }

@media (max-width: 720px) {
  .masthead { justify-content: center }
}

@media (width < 22.5em) {
  .controls { flex-wrap: wrap; justify-content: center }
  .masthead :global([role="tablist"]) { flex-basis: 100%; justify-content: center; margin: 0 }
}

@media screen and (min-width: 1760px) and (min-height: 880px) {
  .masthead, main { zoom: 1.25 }
}

@media print {
  .masthead, .notice { display: none }
}
