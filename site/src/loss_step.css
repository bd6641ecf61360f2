.meters {
  display: grid;
  grid-template-columns: auto 1fr auto;
  gap: 0.3rem 0.6rem;
  margin: 0;
  padding: 0;
}

.meters li {
  display: grid;
  grid-column: 1 / -1;
  grid-template-columns: subgrid;
  align-items: center;
  margin: 0;
}

.gauge { display: flex; height: 0.6rem }
.gauge span { background: var(--muted-foreground) }
.fallen, .problem { color: var(--alarm); font-weight: 600 }

.fallen .gauge {
  background: repeating-linear-gradient(135deg, var(--alarm) 0 1px, transparent 1px 5px);
}

form { display: grid; grid-template-columns: minmax(0, 1fr) auto; gap: 0.5rem }
.problem { scroll-margin-bottom: 0.8rem }
