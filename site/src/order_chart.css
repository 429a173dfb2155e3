.chart { --track: min(38vw, 34rem) }
.heading { width: var(--track); margin-inline-start: auto }
.queue { margin: 0; padding: 0; list-style: none }
.queue > li { margin: 0; border-top: 1px solid var(--border) }

.work { display: grid; flex: 1; grid-template-columns: 1fr 9rem var(--track); align-items: center; gap: 0 0.75rem; min-width: 0; min-height: 3.5rem }
.when { display: grid; justify-items: start; gap: 0.1rem }
.dates { color: var(--muted-foreground) }
