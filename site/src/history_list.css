.history { max-width: 52rem; margin-block: 1rem 0; padding: 0; list-style: none }
li { position: relative; display: grid; grid-template-columns: 6.5rem 2rem 1fr auto; gap: 0 1rem; align-items: start; padding-bottom: 1.5rem; margin: 0 }
time { padding-top: .3rem; text-align: end; color: var(--muted-foreground); font-variant-numeric: tabular-nums }

/* The thread that joins each symbol to the next. */
li:not(:last-child)::before { content: ""; position: absolute; inset-block: 2rem 0; inset-inline-start: 8.5rem; border-inline-start: 1px solid var(--border) }

.symbol {
  display: grid;
  place-items: center;
  width: 2rem;
  height: 2rem;
  border-radius: 50%;
  color: var(--hue);
  background: color-mix(in srgb, var(--hue) 14%, var(--background));
}
.story { display: grid; gap: .125rem; padding-top: .3rem; overflow-wrap: anywhere }
.story p { margin: 0 }
.story small { color: var(--muted-foreground) }
.story .note { margin-block: .25rem; padding-inline-start: .625rem; border-inline-start: 2px solid var(--border); font-style: italic }
.struck .story > strong, .struck .detail { color: var(--muted-foreground); text-decoration: line-through }
.struck .symbol { opacity: .5 }

@media (width < 40rem) {
  li { grid-template-columns: 2rem 1fr auto; column-gap: .75rem }
  li:not(:last-child)::before { inset-inline-start: 1rem }
  .symbol { grid-area: 1 / 1 / 3 }
  time { grid-column: 2 / -1; text-align: start }
}
