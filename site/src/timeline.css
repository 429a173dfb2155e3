.axis { position: relative; height: 1.4rem; color: var(--muted-foreground); font-size: 0.75rem; direction: ltr }
.axis span { position: absolute; inset-block: 0; padding-left: 0.3rem; border-left: 1px solid var(--input); white-space: nowrap }
.axis .today { left: 0; color: var(--foreground); font-weight: 600 }

.track { position: relative; align-self: stretch; min-height: 2rem; overflow: hidden; direction: ltr }
.rest { position: absolute; inset: 0; width: 100%; height: 100%; fill: var(--secondary); opacity: 0.72 }
.bar { position: absolute; top: calc(50% - 0.5rem); height: 1rem; min-width: 3px; border-radius: 4px; transition: left 0.25s, width 0.25s }
.bar, .in-time { background: var(--success-mark) }
.late { background: var(--destructive-fill) }

.machines, .dug {
  border-left: 2px solid var(--machine);
  background: repeating-linear-gradient(135deg, color-mix(in srgb, var(--machine) 20%, transparent) 0 4px, transparent 4px 10px);
}
.machines { position: absolute; inset: 0; transition: left 0.25s }
.machines span { position: absolute; top: 0; display: grid; padding: 1px 3px 1px 1px; border-radius: 0 0 4px 0; color: var(--on-machine); background: var(--machine); font-size: 0.75rem }
.beyond { position: absolute; top: 50%; right: 0.4rem; translate: 0 -50%; color: var(--muted-foreground) }

.legend { display: flex; flex-wrap: wrap; gap: 0.25rem 1rem; margin: 0; padding: 0; color: var(--muted-foreground); font-size: 0.8rem; list-style: none }
.legend li { display: flex; align-items: center; gap: 0.35rem; margin: 0 }
.swatch { width: 1.1rem; height: 0.7rem; border-radius: 2px }
.resting { background: var(--accent) }

@media (prefers-reduced-motion) { .bar, .machines { transition: none } }
@media print { .track, .swatch { print-color-adjust: exact } }
