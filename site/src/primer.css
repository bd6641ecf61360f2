.primer { display: grid; gap: 0.7rem; padding: 1rem; font-size: 0.85rem }
label { display: grid; grid-template-columns: auto 1fr; align-items: center; gap: 1rem }
label span { grid-area: 1 / 1 }
input { grid-area: 1 / 2; width: 100% }
figcaption { color: var(--muted-foreground); font-size: 0.8rem }

.sample {
  display: grid;
  grid-template-columns: 5.25rem minmax(0, 1fr) 4.25rem;
  height: 3rem;
  border-bottom: 1px solid var(--border);
}

.sample p { display: grid; align-content: center; line-height: 1.3 }
.sample strong { align-self: center; text-align: end }
.sample.expired { --tone: var(--muted-foreground) }
.expired strong { color: var(--alarm) }
