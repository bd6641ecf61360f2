.readout { display: grid; align-content: space-evenly; gap: 0.9rem; padding: 0.75rem 1rem }
dd { color: var(--muted-foreground); font-size: 0.8rem }
dd.figure { color: var(--foreground); font-size: 1.75rem; font-weight: 700; line-height: 1.15 }
dd.bad { color: var(--alarm) }
dd.good { color: var(--good) }

@media (width < 46rem) {
  .readout { align-content: start; padding-inline: 0.6rem 0 }
  dd.figure { font-size: 1.35rem }
}
