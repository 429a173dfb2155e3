.find-title { display: flex; align-items: center; gap: 0.65rem; min-width: 0 }
.find-title small { display: block; color: var(--muted-foreground) }
.find-name { color: inherit; font-weight: 600; text-decoration: none; overflow-wrap: anywhere }
.find-name:hover { text-decoration: underline }

.kind { display: inline-grid; flex: none; place-items: center; width: 2.1rem; height: 2.1rem; border-radius: 50%; color: var(--primary-text); background: var(--selected) }
.verdict { white-space: nowrap }
.must-save-mark { color: var(--on-machine); background: var(--machine); font-family: var(--font-sans); white-space: nowrap }
.must-save-mark :global(svg) { fill: currentColor }

.difference { display: grid; gap: 0.5rem; margin: 0 }

/* The label hangs in the margin, so that each line of names begins at the same place. */
.difference > div { display: flex; flex-wrap: wrap; align-items: baseline; gap: 0.25rem; padding-inline-start: 4.5rem }
.difference dt { width: 4.25rem; margin-inline-start: -4.5rem; color: var(--muted-foreground); font-size: 0.85rem; font-weight: 400 }
.difference dd { max-width: 100%; margin: 0; padding: 0.1rem 0.55rem; border-radius: var(--radius); font-size: 0.85rem; font-weight: 500; overflow-wrap: anywhere }
.difference dd small { display: inline }
.difference .must-save-mark { padding-block: 0; line-height: inherit }
.gained dd { color: var(--success); background: var(--success-soft) }
.given-up dd { color: var(--destructive); background: var(--destructive-soft) }
