.period { display: grid; grid-template-columns: 1fr auto; align-items: baseline; gap: .25rem .75rem; width: 16rem; max-width: 100% }
small { color: var(--muted-foreground) }
.gauge { grid-column: 1 / -1; height: 4px; border-radius: 2px; background: var(--border) }
.gauge > div { height: 100%; min-width: 4px; border-radius: inherit; background: var(--hue, var(--primary)) }
.soon small { color: var(--caution); font-weight: 600 }

@media (width < 40rem) { .period { width: auto } }
