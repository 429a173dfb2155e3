.find-title { display: flex; align-items: center; gap: 0.65rem; min-width: 0 }
.find-title small { display: block; color: var(--muted-foreground) }
.find-name { color: inherit; font-weight: 600; text-decoration: none; overflow-wrap: anywhere }
.find-name:hover { text-decoration: underline }

.kind { display: inline-grid; flex: none; place-items: center; width: 2.1rem; height: 2.1rem; border-radius: 50%; color: var(--primary-text); background: var(--selected) }
.verdict { white-space: nowrap }
.must-save-mark { color: var(--on-machine); background: var(--machine); font-family: var(--font-sans); white-space: nowrap }
.must-save-mark :global(svg) { fill: currentColor }

.difference { display: grid; gap: 0.5rem; margin: 0 }
.difference > div { display: flex; flex-wrap: wrap; align-items: baseline; gap: 0.3rem }
.difference dt { min-width: 4.2rem; color: var(--muted-foreground); font-size: 0.85rem; font-weight: 400 }
.difference dd { margin: 0; padding: 0.1rem 0.55rem; border-radius: var(--radius); font-size: 0.85rem; font-weight: 500; overflow-wrap: anywhere }
.gained dd { color: var(--success); background: var(--success-soft) }
.given-up dd { color: var(--destructive); background: var(--destructive-soft) }
