.share { display: flex; flex-wrap: wrap; justify-content: center; align-items: center; gap: 0.3rem 0.8rem; margin-top: 0.6rem }
.road { font-size: 1.12rem; font-weight: 600 }
[role="status"] { flex-basis: 100% }
#link { padding: 0.3rem 0.6rem; border: 1px solid var(--ink); border-radius: 4px; overflow-wrap: anywhere; user-select: all }

@media print {
  .share > :not(.road) { display: none }
}
