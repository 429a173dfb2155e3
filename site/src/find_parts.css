.find-title { display: flex; align-items: center; gap: 0.65rem; min-width: 0 }
.find-title small { display: block; color: var(--muted-foreground) }
.find-name { color: inherit; font-weight: 600; text-decoration: none; overflow-wrap: anywhere }
.find-name:hover { text-decoration: underline }

.kind { display: inline-grid; flex: none; place-items: center; width: 2.1rem; height: 2.1rem; border-radius: 50%; color: var(--primary-text); background: var(--selected) }
.verdict { white-space: nowrap }
