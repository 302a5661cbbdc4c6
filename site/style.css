@import "stet/look";

@palette { color: #27508f; gray: cool }

:root { --font-heading: "Iowan Old Style", "Palatino Linotype", Charter, Georgia, serif }

/* Forms */
.field { display: grid; gap: .25rem; align-content: start }
.contents { display: contents }
.short-form { max-width: 34rem }

/* Tables */
.two-lines { display: grid; line-height: 1.35; justify-items: start; padding-block: .2rem }
.two-lines > small { color: var(--muted-foreground); font-weight: 400 }

/* Signing in */
.lobby { padding-top: 10vh }
.sign-in { width: 100%; max-width: 24rem; margin-inline: auto }
.emblem { width: 2.25rem; height: 2.25rem; color: var(--primary-text) }
.signed-out { visibility: hidden }
.sign-in-again { width: 26rem; border: 0; background: none; box-shadow: none }
.sign-in-again[open] { display: grid; gap: 1rem }
.sign-in-again > .row { order: -1 }
.sign-in-again::backdrop { background: var(--background) }
