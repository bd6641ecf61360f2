.confirming { --tone: light-dark(#24507a, #7fb2e5) }
.choosing { --tone: light-dark(#dd9a1c, #f2b84b) }
.checking { --tone: light-dark(#1f9488, #4fd0c2) }
.declaring { --tone: light-dark(#c2452f, #ff8f85) }
.listening { --tone: light-dark(#9aa1aa, #6b7480) }
.repeating { --tone: light-dark(#5c636c, #a9b1bb) }
.waiting { --tone: light-dark(#d3d5d6, #343c46) }

.lapses, .timeline { position: relative }
.lapses:has(.letter) { height: 1.75rem }
.letter { position: absolute; width: 1.25rem; height: 1.25rem; font-size: 0.75rem; translate: -50% }

.letter::after {
  content: "";
  position: absolute;
  top: 100%;
  width: 2px;
  height: 0.5rem;
  background: var(--tone);
}

.failure {
  position: absolute;
  top: 50%;
  display: grid;
  place-items: center;
  width: 1.5rem;
  height: 1.5rem;
  border: 2px solid var(--card);
  border-radius: 50%;
  background: var(--alarm);
  color: var(--card);
  translate: -50% -50%;
}

.lapses, .timeline, .totals { print-color-adjust: exact }
.ribbon { display: flex; height: 3rem; overflow: clip; border-radius: var(--radius) }
.ribbon span, .bar, dt::before { background: var(--tone) }

.ends {
  display: flex;
  justify-content: space-between;
  margin-top: 0.25rem;
  color: var(--muted-foreground);
  font-size: 0.75rem;
}

.totals { display: grid; grid-template-columns: auto auto 1fr; gap: 0.4rem 1rem }

.totals div {
  display: grid;
  grid-column: 1 / -1;
  grid-template-columns: subgrid;
  align-items: center;
}

dt { display: flex; align-items: center; gap: 0.6rem; color: var(--foreground); font-size: inherit }
dt::before { content: ""; width: 0.8rem; height: 0.8rem; border-radius: 2px }
dd.figure { font-weight: 700; text-align: end }
.bar { height: 0.5rem; border-radius: 2px }
