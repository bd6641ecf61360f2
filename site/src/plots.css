.plot { position: relative }
.lane { min-height: 2.25rem }
.chart { display: grid; grid-template-rows: minmax(7rem, 1fr) 1.4rem }
svg { position: absolute; inset: 0; width: 100%; height: 100% }
line, polygon { vector-effect: non-scaling-stroke }

.rule { stroke: var(--border) }
.now { stroke: var(--foreground); stroke-width: 1.5 }
.deadline { stroke: var(--alarm); stroke-width: 2 }
.loss { stroke: var(--foreground); stroke-width: 1.5; stroke-dasharray: 6 4 }
.too-late { fill: color-mix(in srgb, var(--alarm) 14%, var(--card)); opacity: 0.55 }
.delay { stroke: var(--tone); stroke-width: 5; stroke-dasharray: 2 3 }
.possible { fill: var(--tone); fill-opacity: 0.06; stroke: var(--tone); stroke-dasharray: 4 3 }
.due { fill: color-mix(in srgb, var(--tone) 32%, var(--card)) }
.delivered { fill: var(--tone) }

.window, .last-call { position: absolute; top: 40%; background: var(--tone) }
.window { height: 6px; translate: 0 -50% }

.last-call {
  width: 11px;
  height: 11px;
  outline: 2px solid var(--card);
  translate: -50% -50%;
  rotate: 45deg;
}

.tag {
  position: absolute;
  margin: 2px;
  padding: 0 0.25rem;
  background: var(--card);
  font-size: 0.75rem;
  font-weight: 600;
  white-space: nowrap;
}

.deadline-tag { top: 0; margin-left: -2px; color: var(--alarm); translate: -100% }
.nothing { top: 55%; left: 50%; color: var(--muted-foreground); font-weight: 400; translate: -50% }

.marks {
  position: relative;
  border-top: 1px solid var(--border);
  color: var(--muted-foreground);
  font-size: 0.7rem;
}

.marks span { position: absolute; top: 0.15rem; translate: -50% }
.marks span:first-child { translate: 0.2rem }

@media (width < 76rem) {
  .marks span:first-child { visibility: hidden }
}
