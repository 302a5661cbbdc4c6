@import "stet/look";

@palette { color: #27508f; gray: cool }

:root {
  --font-heading: "Iowan Old Style", "Palatino Linotype", Charter, Georgia, serif;
  --good: light-dark(#17703f, #5cc98a);
  --caution: light-dark(#9a5200, #f0b35a);
}

/* A name or an address may be one word that's wider than the screen. */
h1, h2, p, li { overflow-wrap: anywhere }

/* Each agency has a tint, and direct applications have tint 0. */
.tint-0 { --hue: light-dark(#475569, #a8b5c8) }
.tint-1 { --hue: light-dark(#2563c9, #7fb0ff) }
.tint-2 { --hue: light-dark(#b84d0e, #f7a065) }
.tint-3 { --hue: light-dark(#0b7d73, #4fd1c1) }
.tint-4 { --hue: light-dark(#8746c9, #c7a0f5) }
.tint-5 { --hue: light-dark(#be2f6b, #f78fb8) }
.tint-6 { --hue: light-dark(#64750f, #bcd15a) }

.dotted::before {
  content: "";
  display: inline-block;
  width: .625em;
  height: .625em;
  margin-inline-end: .5em;
  border-radius: 50%;
  background: var(--hue);
}
.dotted.hollow { color: var(--muted-foreground) }
.dotted.hollow::before { background: none; box-shadow: inset 0 0 0 1.5px currentColor }

/* An answer to the question of who holds a candidate, in the color --hue. */
.verdict {
  display: grid;
  grid-template-columns: auto 1fr;
  gap: .125rem 1rem;
  padding: 1rem 1.25rem;
  border: 1px solid color-mix(in srgb, var(--hue) 35%, transparent);
  border-radius: var(--radius);
  background: color-mix(in srgb, var(--hue) 8%, var(--card));
  overflow-wrap: anywhere;
}
.verdict > svg { grid-row: span 2; align-self: center; width: 1.75rem; height: 1.75rem; color: var(--hue) }
.verdict > strong { font-size: 1.125rem }
.verdict > p { margin: 0 }
.verdict.good { --hue: var(--good) }
.verdict.bad { --hue: var(--caution) }
.answer:empty { position: absolute }

/* Forms */
.field { display: grid; gap: .25rem; align-content: start }
.field-row { display: grid; gap: 1rem; grid-template-columns: repeat(auto-fit, minmax(11rem, 1fr)) }
.field-and-button { display: grid; gap: 1rem; grid-template-columns: 1fr auto; align-items: end }
.contents { display: contents }
.contents input { width: 100% }
.wide-form { max-width: none }
.short-form { max-width: 34rem }

/* Tables */
.stats { padding-block: .5rem 1rem }
.two-lines { display: grid; line-height: 1.35; justify-items: start; padding-block: .2rem }
.two-lines.figures { justify-items: stretch }
td dialog { white-space: normal; text-align: start }
.two-lines > small { color: var(--muted-foreground); font-weight: 400 }

.explainer small { white-space: normal }

/* The look leaves the account's menu on a printout, and a statement has none. */
@media print {
  .shell:has(.statement) > header { display: none }
}

/* Signing in */
.lobby { padding-top: 10vh }
.sign-in { width: 100%; max-width: 24rem; margin-inline: auto }
.emblem { width: 2.25rem; height: 2.25rem; color: var(--primary-text) }
.signed-out { visibility: hidden }
.sign-in-again { width: 26rem; border: 0; background: none; box-shadow: none }
.sign-in-again[open] { display: grid; gap: 1rem }
.sign-in-again > .row { order: -1 }
.sign-in-again::backdrop { background: var(--background) }
