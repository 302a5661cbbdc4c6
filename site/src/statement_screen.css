.statement { display: grid; grid-template-columns: minmax(0, 1fr); gap: 1.5rem; width: 100%; max-width: 42rem; overflow-wrap: anywhere }
.statement > * { margin: 0 }
dl { display: grid; grid-template-columns: 6.5rem 1fr; gap: .5rem 1rem; align-items: baseline }
dt, dd { margin: 0; font-size: inherit }
ol { display: grid; gap: 1rem; margin-block: 1rem 0; padding: 0; list-style: none }
li { display: grid; grid-template-columns: 6.5rem 1fr; gap: 1rem; margin: 0; break-inside: avoid }
li p { margin: 0 }
time { color: var(--muted-foreground); font-variant-numeric: tabular-nums }
