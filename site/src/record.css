h1 { scroll-margin-top: 10rem }
h1.in_time { color: var(--good) }
h1.late { color: var(--alarm) }

.results {
  display: grid;
  grid-template-columns: repeat(4, 1fr);
  gap: 1rem;
  margin-block: 0.5rem;
  padding: 1rem 1.25rem;
}

dd { color: var(--muted-foreground); font-size: 0.8rem }
dd.figure { color: var(--foreground); font-size: 1.75rem; font-weight: 700; line-height: 1.3 }

.drill-link { display: flex; flex-wrap: wrap; align-items: baseline; gap: 0.25rem 0.75rem }
.drill-link span { font-size: 0.85rem; overflow-wrap: anywhere; user-select: all }

.power { display: grid; height: 16rem; padding: 1rem min(1.5rem, 2vw) 0.5rem }

.findings { display: grid; gap: 0.5rem; margin: 0; padding: 0 }
.findings li { display: flex; gap: 0.6rem; margin: 0; color: var(--caution) }
.findings li.good { color: var(--good) }
.findings span { color: var(--foreground) }
.findings :global(svg) { flex: none; margin-top: 0.15em }

@media (width < 52rem) {
  .results { grid-template-columns: 1fr 1fr }
}

@media print {
  .actions { display: none }
}
