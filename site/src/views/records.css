.records { display: flex; flex-direction: column; min-height: 0; padding: 0.2rem 0.5rem 0.5rem 1rem }
.pages { flex: 1; min-height: 0; margin: 0; padding: 0.4rem 0 0; overflow-y: auto; scrollbar-width: thin }

ol { margin: 0; padding: 0 0.5rem 0 0; list-style: none }
li { display: grid; grid-template-columns: 1.7rem 1fr; margin: 0; padding: 0.35rem 0 }
li :global(svg) { grid-row: span 2; margin-top: 0.2rem; color: var(--good) }
li.spill :global(svg) { color: var(--bad) }
small { color: var(--dim); font-size: 0.72rem }
p { margin: 0; font: 1rem / 1.25 var(--font-heading) }

@media (max-width: 56rem) {
  .records { height: 22rem }
}

@media (min-width: 35rem) and (max-height: 36rem) {
  .records { grid-area: records; height: auto }
}
