@import "stet/look";

@palette { color: #24507a; gray: cool }

:root {
  --radius: 6px;
  --font-heading: Charter, "Iowan Old Style", Georgia, "Liberation Serif", serif;
  --font-figure: ui-monospace, "SF Mono", Menlo, Consolas, "Liberation Mono", monospace;
  --background: light-dark(#f4f3ef, #0d1116);
  --alarm: light-dark(#b3261e, #ff8f85);
  --caution: light-dark(#945800, #f2b84b);
  --good: light-dark(#1c6e44, #6fd39b);
}

h1, h2, h3, p, dl, dd, figure { margin: 0 }
h2 { font-family: var(--font-heading) }

.figure { font-family: var(--font-figure); font-variant-numeric: tabular-nums }

.eyebrow {
  color: var(--muted-foreground);
  font: 600 0.7rem / 1.4 var(--font-sans);
  letter-spacing: 0.07em;
  text-transform: uppercase;
}

.panel { border: 1px solid var(--border); border-radius: var(--radius); background: var(--card) }

button:where(.outlined:enabled) {
  background: var(--card);
  box-shadow: inset 0 0 0 1px var(--tone, var(--input));
}

button.outlined:enabled:hover {
  background: color-mix(in srgb, var(--tone, var(--input)) 12%, var(--card));
}

button.large { min-height: 2.9rem; padding-inline: 1.4rem; font-size: 1rem }

/* A screen that's read from top to bottom. */
.sheet-page {
  display: grid;
  grid-template-columns: minmax(0, 1fr);
  gap: 2.25rem;
  max-width: 68rem;
  margin-inline: auto;
  padding: clamp(1.5rem, 4vw, 3rem) 1rem 4rem;
}

.sheet-page > :where(header, section) {
  display: grid;
  grid-template-columns: minmax(0, 1fr);
  gap: 0.75rem;
}

.sheet-page h1 { font-size: clamp(1.9rem, 5vw, 2.9rem); line-height: 1.1; outline: none }
.sheet-page h2 { padding-top: 0.75rem; border-top: 2px solid var(--foreground); font-size: 1.45rem }
.lead { max-width: 46rem; font-size: 1.1rem; line-height: 1.5 }

/* Each reserve has one color, wherever it's drawn. */
.aldermoor { --tone: light-dark(#2f7a45, #6cc487) }
.brackwater { --tone: light-dark(#0f7682, #4cc3cf) }
.corran { --tone: light-dark(#3563b8, #85a9f2) }
.dunmere { --tone: light-dark(#7250b3, #b79af0) }
.eastgate { --tone: light-dark(#a83f7d, #ec8fc4) }
.fennick { --tone: light-dark(#ad5316, #f0a268) }

.letter {
  display: inline-grid;
  flex: none;
  place-items: center;
  width: 1.6rem;
  height: 1.6rem;
  border-radius: 4px;
  background: var(--tone);
  color: var(--card);
  font: 700 0.85rem var(--font-figure);
}

.reserve-name { display: inline-flex; align-items: center; gap: 0.6rem }
