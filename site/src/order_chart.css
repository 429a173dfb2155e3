.chart { --track: min(40vw, 34rem) }
.chart > header { flex-wrap: wrap }
.previewing { outline: 2px dashed var(--ring); outline-offset: 0.6rem; border-top: 0; border-radius: 2px }
.heading { display: grid; grid-template-columns: 1fr var(--track); align-items: end }

.queue { gap: 0; margin: 0; padding: 0; list-style: none }
.queue > :global(li) { margin: 0; padding: 0; border: 0; border-top: 1px solid var(--border); border-radius: 0; background: var(--background) }

.in-hand { margin-block: 0; border-top: 1px solid var(--border); background: color-mix(in srgb, var(--machine) 10%, var(--background)) }
.in-hand + * { margin-top: 0 }
.with-handles .in-hand { padding-inline-start: 2.25rem }

.work { display: grid; flex: 1; grid-template-columns: 1fr 9rem var(--track); align-items: center; gap: 0 0.75rem; min-width: 0; min-height: 3.5rem }
.when { display: grid; justify-items: start; gap: 0.1rem }
.dates { color: var(--muted-foreground) }

/* On a phone, each bar goes under its find. */
@media (width < 48rem) {
  .heading { grid-template-columns: 1fr; gap: 0.5rem }
  .with-handles :global(.axis) { margin-inline-start: 2.25rem }
  .work { grid-template-columns: 1fr auto; gap: 0.4rem; padding-top: 0.5rem }
  .work > :global(.track) { grid-column: 1 / -1; min-height: 3rem }
  .when { justify-items: end }
}
