@import "stet/look";

/* The blue of deep water. Amber and red are kept for what needs attention. */
@palette { color: #0b5c8a; gray: cool }

.short-form { max-width: 32rem }

.sign-in { width: 100%; max-width: 24rem; margin-inline: auto }
.signed-out { visibility: hidden }
.sign-in-again { width: 26rem; border: 0; background: none; box-shadow: none }
.sign-in-again[open] { display: grid; gap: 1rem }
.sign-in-again > .row { order: -1 }
.sign-in-again::backdrop { background: var(--background) }
fieldset[name=code] { display: contents }

.account-link { display: flex; align-items: center; gap: 0.5rem; color: inherit; text-decoration: none }
.hint { display: block; margin-top: 0.3rem; color: var(--muted-foreground) }
.two-lines { display: grid; line-height: 1.35 }
.two-lines small { color: var(--muted-foreground); font-weight: 400 }
.pair { display: grid; grid-template-columns: 1fr 1fr; gap: 1rem }
