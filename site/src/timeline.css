.timeline { --owner-width: 13rem; margin: 0 }
.plot { position: relative; padding-block: 2rem 1.75rem }

.lane { display: grid; grid-template-columns: var(--owner-width) 1fr; align-items: center }
.owner { position: relative; z-index: 1; padding-inline-end: .75rem; font-weight: 500; overflow-wrap: anywhere }
.track { position: relative; height: 3rem; background: linear-gradient(var(--border), var(--border)) center / 100% 1px no-repeat }

/* The scale lies over the tracks, and has the same width. */
.scale { position: absolute; inset: 0 0 0 var(--owner-width); pointer-events: none; font-size: .75rem; white-space: nowrap }
.tick { position: absolute; inset-block: 1.75rem 1.5rem; border-left: 1px dotted var(--border) }
.tick > span { position: absolute; top: 100%; translate: -50% .25rem; color: var(--muted-foreground) }
.marked { position: absolute; inset-block: 1.25rem 1.5rem; margin-left: -1px; border-left: 2px solid var(--foreground) }
.marked > span {
  position: absolute;
  bottom: 100%;
  translate: -50%;
  padding: .0625rem .5rem;
  border-radius: 1rem;
  color: var(--background);
  background: var(--foreground);
  font-weight: 600;
}

.bar {
  position: absolute;
  top: .625rem;
  height: 1.75rem;
  min-width: 3px;
  border-radius: .3rem;
  container-type: inline-size;
  print-color-adjust: exact;
}
.bar > span {
  display: none;
  position: absolute;
  z-index: 1;
  inset: .25rem auto auto .375rem;
  padding-inline: .25rem;
  background-color: inherit;
  font-size: .75rem;
  font-weight: 600;
  line-height: 1.25rem;
  white-space: nowrap;
}
@container (width > 7.5rem) { .bar > span { display: block } }

.protected, .direct { color: var(--card); background: var(--hue) }
.waiting { background: repeating-linear-gradient(135deg, color-mix(in srgb, var(--hue) 22%, var(--card)) 0 4px, var(--card) 4px 8px) var(--card) }
.overturned { color: var(--hue); background: var(--card); outline: 1.5px dashed var(--hue); outline-offset: -1.5px; text-decoration: line-through }

.point { position: absolute; z-index: 1; top: 50%; translate: -50% -50% }
.refused {
  display: grid;
  place-items: center;
  width: 1.5rem;
  height: 1.5rem;
  border: 1.5px solid var(--hue);
  border-radius: 50%;
  color: var(--hue);
  background: var(--card);
  font-size: .75rem;
}
.interview { width: .75rem; height: .75rem; border-radius: 2px; rotate: 45deg; background: var(--hue); outline: 2px solid var(--card) }

figcaption { display: flex; flex-wrap: wrap; gap: .5rem 1.5rem; margin-top: 1rem; color: var(--muted-foreground); font-size: .8125rem }
figcaption > span { display: flex; align-items: center; gap: .5rem }
:where(.sample) { --hue: var(--muted-foreground); width: 1.5rem; height: .875rem; border-radius: .2rem }
.sample.protected { background: linear-gradient(90deg, #2563c9 33%, #b84d0e 0 67%, #0b7d73 0) }

@media (width < 40rem) {
  .timeline { --owner-width: 0px }
  .lane { display: block }
  .owner { width: fit-content; background: var(--card) }
  .tick:nth-child(even) > span { display: none }
}
