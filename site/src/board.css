/* Every row shares these columns, so that one time axis runs down the middle of the board. */
.board { display: grid; grid-template-columns: 16rem minmax(0, 1fr) 14rem; overflow: clip }
.board > div { display: grid; grid-column: 1 / -1; grid-template-columns: subgrid }
.reserve { min-height: 3.5rem; border-top: 1px solid var(--border) }

.about {
  display: grid;
  grid-template-columns: auto 1fr;
  align-content: center;
  align-items: center;
  column-gap: 0.6rem;
  padding-inline: 1rem 0.75rem;
  white-space: nowrap;
}

.about .letter { grid-row: span 2 }

h3 {
  display: flex;
  justify-content: space-between;
  align-items: baseline;
  gap: 0.5rem;
  font: 600 0.95rem var(--font-sans);
}

h3 span { font-size: 0.85rem; font-weight: 400 }
.about p, .state span { color: var(--muted-foreground); font-size: 0.75rem }
.about b { color: var(--foreground); font-size: 0.85rem }

.side {
  grid-column: -2;
  display: flex;
  justify-content: space-between;
  align-items: center;
  gap: 0.4rem;
  padding-inline: 1rem;
}

.state { display: grid; line-height: 1.25; white-space: nowrap }
.state strong { font-size: 1.25rem }
.called .state strong { color: var(--tone) }
.failed .state :is(strong, span) { color: var(--alarm); font-weight: 700 }
.called button { padding-inline: 0.45rem }
.urgent { background: color-mix(in srgb, var(--caution) 13%, var(--card)) }
.urgent .state strong { color: var(--caution) }
.reserve.expired { --tone: var(--muted-foreground); color: var(--muted-foreground) }
.expired .about b { color: inherit; text-decoration: line-through }
.expired .state strong { color: var(--alarm); font-size: 1rem }

/* Tab scrolls a button clear of the top bar, and of the pinned step at its tallest. */
.side button { scroll-margin-top: 5rem }

@media (width < 68rem) {
  .side button { scroll-margin-bottom: 60dvh }
}

@media (width < 46rem) {
  .board { grid-template-columns: minmax(0, 1fr) }

  .board > .overview {
    grid-template-columns: 1fr 1fr;
    order: 1;
    border-top: 1px solid var(--border);
  }

  .overview > :global(.chart) { grid-area: 1 / 1 / 2 / -1 }

  .board > .reserve {
    grid-template: auto 1.25rem / minmax(0, 1fr) auto;
    gap: 0.15rem 0.3rem;
    padding-top: 0.35rem;
  }

  .overview + .reserve { border-top: 0 }
  .reserve > :global(.lane) { grid-area: 2 / 1 / 3 / -1; min-height: 0 }
  .about { grid-template-columns: 1fr; padding-inline: 0.6rem 0; white-space: normal }
  .about .letter { display: none }
  .about b { font-size: inherit }
  h3 { flex-wrap: wrap; justify-content: start; row-gap: 0; color: var(--tone) }
  .side { grid-area: 1 / 2; padding-inline: 0 0.6rem; text-align: end }
  .state strong { font-size: 1.05rem }
}
