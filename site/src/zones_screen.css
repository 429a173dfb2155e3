.zones { display: grid; grid-template-columns: repeat(auto-fill, minmax(min(20rem, 100%), 1fr)); gap: 1rem }
.zone { display: flex; flex-direction: column; border-top: 4px solid var(--machine) }
.zone.reached { border-top-color: var(--border); background: var(--muted) }
.zone > header { flex-wrap: nowrap; align-items: start }
.zone > header > .row { --gap: 0.25rem; flex-wrap: nowrap }
.zone h2 { font-size: 1.3rem; overflow-wrap: anywhere }
.arrival { display: flex; align-items: center; gap: 0.5rem; font-weight: 600 }
