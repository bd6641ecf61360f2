header.opening {
  grid-template-columns: minmax(0, 1fr) minmax(0, 1fr);
  align-items: center;
  gap: 1.5rem 2.5rem;
}

.opening > div { display: grid; gap: 0.9rem }
section.start { gap: 1.25rem }

.exercises {
  display: grid;
  grid-template-columns: repeat(4, 1fr);
  gap: 0.75rem;
}

.exercise {
  display: grid;
  grid-template: auto 1fr auto / auto 1fr;
  align-items: start;
  gap: 0.4rem 0.6rem;
  width: auto;
  padding: 0.9rem 1rem;
  border: 1px solid var(--border);
  border-radius: var(--radius);
  background: var(--card);
  cursor: pointer;
}

.exercise:has(:checked) { border-color: var(--primary); box-shadow: 0 0 0 1px var(--primary) }
.exercise input { grid-area: 1 / 1; align-self: center; margin: 0 }
.exercise strong { grid-area: 1 / 2; font-size: 0.95rem }
.exercise span { grid-column: 1 / -1; color: var(--muted-foreground); font-size: 0.875rem }
.exercise .figure { color: var(--foreground); font-size: 0.8rem }

.may-fail { justify-self: start; font-weight: 600 }

@media (width < 52rem) {
  header.opening { grid-template-columns: minmax(0, 1fr) }
  .exercises { grid-template-columns: 1fr 1fr }
}
