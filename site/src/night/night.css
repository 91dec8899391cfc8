.night { display: grid; grid-template-columns: minmax(0, 1fr) 26.5rem; gap: 1.4rem; align-items: start }
.camp, .plans { display: grid; gap: 0.7rem }

@media (max-width: 1180px) {
  .night { grid-template-columns: minmax(0, 1fr) }
}
