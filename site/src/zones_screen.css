.zones { display: grid; grid-template-columns: repeat(auto-fill, minmax(min(20rem, 100%), 1fr)); gap: 1rem }
.zone { display: flex; flex-direction: column; gap: 0.8rem; border-top: 4px solid var(--machine) }
.zone > * { margin-block: 0 }
.zone.reached { border-top-color: var(--border); background: var(--muted) }
.zone > header { flex-wrap: nowrap; align-items: start }
.zone > header > :global(.row) { --gap: 0.25rem; flex-wrap: nowrap }
.zone h2 { font-size: 1.3rem; overflow-wrap: anywhere }
.arrival { display: flex; align-items: center; gap: 0.5rem; font-weight: 600 }
.zone h2 a { color: inherit; text-decoration: none }
.zone h2 a:hover { text-decoration: underline }
.tip { display: flex; align-items: center; gap: 0.4rem; margin-top: auto; overflow-wrap: anywhere }
.tip :global(svg) { flex: none }

.shares { display: flex; height: 0.5rem; overflow: hidden; border-radius: 1rem }
.shares span { background: var(--input) }
.shares .safe { background: var(--success-mark) }
.shares .late { background: var(--destructive-fill) }
.counts { --gap: 0.9rem }
