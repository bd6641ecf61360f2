.procedure { margin: 0; padding: 0; overflow: clip; list-style: none }

li {
  display: grid;
  grid-template-columns: auto minmax(0, 1fr);
  align-items: center;
  gap: 0.5rem 0.6rem;
  margin: 0;
  padding: 0.8rem 1rem;
  color: var(--muted-foreground);
}

li + li { border-top: 1px solid var(--border) }
h2 { display: flex; align-items: center; gap: 0.4rem; color: inherit; font-size: 1.15rem }

.marker {
  display: grid;
  place-items: center;
  width: 1.6rem;
  height: 1.6rem;
  border: 1.5px solid;
  border-radius: 50%;
  font-size: 0.85rem;
  font-weight: 700;
}

.body { grid-column: 1 / -1; display: grid; gap: 0.6rem; font-size: 0.875rem; line-height: 1.4 }
.failure { color: var(--alarm); font-weight: 600 }
.done :is(.marker, h2) { color: var(--good) }

[aria-current="step"] {
  background: color-mix(in srgb, var(--primary) 6%, var(--card));
  box-shadow: inset 3px 0 var(--primary);
  color: var(--foreground);
}

[aria-current="step"] .marker {
  border-color: var(--primary);
  background: var(--primary);
  color: var(--primary-foreground);
}

/* Without room for a column, the current step stays in reach while the board scrolls behind it. */
@media (width < 68rem) {
  .procedure {
    position: fixed;
    inset: auto 0 0;
    z-index: 1;
    max-height: 60dvh;
    overflow-y: auto;
    border-radius: 0;
    box-shadow: 0 -4px 16px rgb(0 0 0 / 0.15);
  }

  li { padding-inline: max(1rem, 50% - 18rem) }
  li:not([aria-current="step"], .flagged) { display: none }
  li:not([aria-current="step"]) > :is(.marker, h2) { display: none }
  li:not([aria-current="step"]) .failure + p { display: none }
}

/* On a phone that's on its side, step 3's heading makes room for the alert above it. */
@media (width < 68rem) and (height < 30rem) {
  li:has(.failure) + li > :is(.marker, h2) { display: none }
}
