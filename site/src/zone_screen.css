h1 { overflow-wrap: anywhere }
.gains { --height: 7rem; display: grid; grid-auto-flow: column; grid-auto-columns: minmax(2rem, 1fr); gap: 2px; overflow-x: auto }
.gains.flat { --height: 0rem }
.gains button { display: flex; flex-direction: column; align-items: stretch; justify-content: end; gap: 0.2rem; height: calc(var(--height) + 4rem); padding: 0.25rem; border-radius: var(--radius); text-align: center }
.gains button:hover { background: var(--muted) }
.gains button[aria-pressed=true] { background: color-mix(in srgb, var(--machine) 22%, transparent) }

/* A delay that saves no more than the one before it is drawn paler, so the steps stand out. */
.gain { color: var(--success); font-weight: 700 }
.column { height: calc(2px + var(--height) * var(--share)); margin-bottom: calc(var(--height) * var(--depth)); border-radius: 3px 3px 0 0; background: var(--success-mark) }
.falling .gain { color: var(--destructive) }
.falling .column { margin-bottom: calc(var(--height) * (var(--depth) - var(--share))); border-radius: 0 0 3px 3px; background: var(--destructive-fill) }
.same .column { opacity: 0.35 }
.same .gain { color: var(--muted-foreground); font-weight: 400 }
.gains.marked button { height: calc(var(--height) + 5.5rem) }
.rescuing :global(svg) { color: var(--primary-text); fill: var(--machine) }
.day { font-size: 0.8rem }
[aria-pressed=true] .day { font-weight: 700 }
.caption { display: block; margin-top: 0.25rem; text-align: center }

/* On a phone the days go in rows of a week. */
@media (width < 48rem) {
  .gains { --height: 1.5rem; grid-auto-flow: row; grid-template-columns: repeat(7, 1fr) }
}

.delay h3 { font-size: 1.2rem; overflow-wrap: anywhere }
