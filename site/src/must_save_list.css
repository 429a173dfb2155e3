.must-save > header { flex-wrap: wrap }
.ranked { gap: 0; margin: 0; padding: 0; list-style: none; counter-reset: rank }
.ranked > :global(li) { margin: 0; padding: 0; border: 0; border-top: 1px solid var(--border); border-radius: 0; background: var(--background) }

.listed { display: flex; flex: 1; align-items: center; gap: 0.75rem; min-width: 0; min-height: 3.5rem; padding-block: 0.25rem; counter-increment: rank }
.listed::before { content: counter(rank); flex: none; width: 1.25rem; color: var(--muted-foreground); text-align: end }
.listed > :global(.find-title) { flex: 1 }
.outlook { display: grid; justify-items: end; gap: 0.1rem; text-align: end }

.picker :global([role=listbox]) { max-height: 18rem; overflow-y: auto; overflow-wrap: anywhere }

/* On a phone, each outlook goes under its find. */
@media (width < 48rem) {
  .listed { display: grid; grid-template-columns: auto 1fr auto; gap: 0.25rem 0.5rem; padding-block: 0.5rem }
  .outlook { display: flex; flex-wrap: wrap; grid-area: 2 / 2 / auto / -1; align-items: baseline; gap: 0.1rem 0.5rem; text-align: start }
}
