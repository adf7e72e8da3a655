@import "stet/look";

/* The blue of deep water. Amber and red are kept for what needs attention. */
@palette { color: #0b5c8a; gray: cool }

.short-form { max-width: 32rem }

.sign-in { width: 100%; max-width: 24rem; margin-inline: auto }
.signed-out { visibility: hidden }
.sign-in-again { width: 26rem; border: 0; background: none; box-shadow: none }
.sign-in-again[open] { display: grid; gap: 1rem }
.sign-in-again > .row { order: -1 }
.sign-in-again::backdrop { background: var(--background) }
fieldset[name=code] { display: contents }

.account-link { display: flex; align-items: center; gap: 0.5rem; color: inherit; text-decoration: none }
.hint { display: block; margin-top: 0.3rem; color: var(--muted-foreground) }
.two-lines { display: grid; line-height: 1.35 }
.two-lines small { color: var(--muted-foreground); font-weight: 400 }
.pair { display: grid; grid-template-columns: 1fr 1fr; gap: 1rem }

/* A tone gives a verdict or a card its color. */
.tone-neutral { --tone: var(--muted-foreground) }
.tone-success { --tone: light-dark(#17703f, #5fd08f) }
.tone-warning { --tone: light-dark(#955700, #f3b84e) }
.tone-danger { --tone: light-dark(#b4232a, #ff8c8c) }

.verdict {
  display: flex; flex-wrap: wrap; gap: 1rem; align-items: center; padding: 1.25rem 1.5rem;
  border: 1px solid color-mix(in srgb, var(--tone) 35%, transparent); border-radius: var(--radius);
  background: color-mix(in srgb, var(--tone) 8%, var(--background));
}
.verdict > svg { width: 2.5rem; height: 2.5rem; flex: none; color: var(--tone) }
.verdict h2 { font-size: 1.3rem; color: var(--tone) }
.verdict .reasons { flex: 1 1 14rem; display: grid; gap: 0.2rem }
.next-hitch { display: grid; text-align: end }
.next-hitch strong { font-size: 1.3rem }

.paper { display: grid; gap: 0.9rem }
.paper:not(.tone-neutral) { border-inline-start: 4px solid var(--tone) }
.paper:not(.tone-neutral) .renewal .figure { color: var(--tone) }
.paper h3 { font-size: 1.1rem }
.facts { display: grid; grid-template-columns: repeat(auto-fit, minmax(15rem, 1fr)); gap: 1rem 1.5rem }
.facts > div { display: grid; gap: 0.15rem; align-content: start }
.facts dt, .facts dd { margin: 0; font-size: 0.9rem; font-weight: 400; color: var(--muted-foreground) }
.facts .figure { font-size: 1.1rem; font-weight: 600; color: var(--foreground) }
.date-form { display: flex; flex-flow: row wrap; gap: 0.5rem; align-items: start; color: var(--foreground) }

@media (max-width: 40rem) {
  .verdict { padding: 1rem; align-items: start }
  .next-hitch { flex-basis: 100%; text-align: start }
}
