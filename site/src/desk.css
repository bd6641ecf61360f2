.desk {
  display: grid;
  grid-template: auto 1fr / 21.5rem minmax(0, 1fr);
  gap: 0.75rem 1rem;
  max-width: 100rem;
  min-height: min(100dvh, 62rem);
  margin-inline: auto;
  padding: 0 1rem 1rem;
}

.top-bar {
  position: sticky;
  top: 0;
  z-index: 2;
  grid-column: 1 / -1;
  display: grid;
  grid-template-columns: 1fr auto 1fr;
  align-items: center;
  gap: 0.25rem 1rem;
  margin-inline: -1rem;
  padding: 0.5rem 1rem;
  border-bottom: 1px solid var(--border);
  background: var(--background);
}

.top-bar.paused { background: color-mix(in srgb, var(--caution) 16%, var(--background)) }
.name h1 { font-size: 1.15rem }
.name p { color: var(--muted-foreground); font-size: 0.85rem }
.paused .name p { color: var(--foreground); font-weight: 600 }
.clocks { display: flex; gap: 1.5rem; text-align: center }
.clocks div { min-width: 7rem }
.clocks dd { font-size: 1.75rem; font-weight: 700; line-height: 1.1 }
.overdue dd { color: var(--alarm) }
.controls { display: flex; justify-content: end; gap: 0.5rem }
.pause { min-width: 6.75rem }

@media (width < 68rem) {
  /* The padding leaves room for the step that's pinned to the bottom of the window. */
  .desk { grid-template: none / minmax(0, 1fr); align-content: start; padding-bottom: 18rem }
}

@media (width < 46rem) {
  .desk { gap: 0.5rem; padding-inline: 0.5rem }

  /* If a long clock or a wide font leaves the buttons no room, they take a second row. */
  .top-bar {
    display: flex;
    flex-wrap: wrap;
    gap: 0.25rem;
    margin-inline: -0.5rem;
    padding-inline: 0.75rem 0.25rem;
  }

  .name { position: absolute; width: 1px; height: 1px; overflow: clip }
  .clocks { gap: 0.75rem; text-align: start; white-space: nowrap }
  .clocks div, .pause { min-width: 0 }
  .clocks dd { font-size: 1.35rem }
  .controls { flex: auto; gap: 0 }
  .controls button { padding-inline: 0.5rem }
}

@media (width < 24rem) {
  .top-bar { padding-inline-start: 0.5rem }
  .clocks { gap: 0.5rem }
  .clocks dt { font-size: 0.65rem; letter-spacing: 0 }
  .pause > :global(svg) { display: none }
}
