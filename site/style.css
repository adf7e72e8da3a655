@import "stet/look";

/* The blue of deep water. Amber and red are kept for what needs attention. */
@palette { color: #0b5c8a; gray: cool }

/* A link or a name may be longer than the screen is wide. The bar has just one line. */
body { overflow-wrap: anywhere }
.shell > header { overflow-wrap: normal }

.error-page { max-width: 40rem; margin: 2rem auto; padding-inline: 1rem }
.short-form { max-width: 32rem }

.sign-in { width: min(24rem, 100% - 2rem); margin-inline: auto }
.signed-out { visibility: hidden }
.sign-in-again { width: 26rem; border: 0; background: none; box-shadow: none }
.sign-in-again[open] { display: grid; gap: 1rem }
.sign-in-again > .row { order: -1 }
.sign-in-again::backdrop { background: var(--background) }
fieldset[name=code] { display: contents }

.account-link { display: flex; align-items: center; gap: 0.5rem; color: inherit; text-decoration: none }
.account-link .wide-only { max-width: 12rem; overflow: hidden; text-overflow: ellipsis; white-space: nowrap }
.hint { display: block; margin-top: 0.3rem; color: var(--muted-foreground) }
.two-lines { display: grid; line-height: 1.35 }
.two-lines small:not(.danger, .warning, .success) { color: var(--muted-foreground); font-weight: 400 }
.actions { display: flex; gap: 0.35rem; align-items: center }
.name { font-weight: 600; text-decoration: none }
.name:hover { text-decoration: underline }
.stats { margin-bottom: 1rem }
.newcomers .list { margin-bottom: 0 }

/* A dialog that a row opens would otherwise be laid out as its cell is. */
td dialog { text-align: start; white-space: normal }

.weekdays { display: grid; grid-template-columns: repeat(auto-fill, minmax(7.5rem, 1fr)) }
.published-days input { width: auto }
.pair { display: grid; grid-template-columns: 1fr 1fr; gap: 1rem }

/* The rotation's preview comes before Save, and moves beside the fields where there's room. */
form.posting { max-width: none }
@media (width > 56rem) {
  form.posting { display: grid; grid-template: auto auto 1fr / 1fr 17rem; column-gap: 2rem; align-items: start }
  .posting > * { grid-column: 1 }
  .posting > aside { grid-area: 1 / 2 / -1 }
}

/* A tone gives a verdict or a card its color. */
.tone-neutral { --tone: var(--muted-foreground) }
.tone-success { --tone: light-dark(#17703f, #5fd08f) }
.tone-warning { --tone: light-dark(#955700, #f3b84e) }
.tone-danger { --tone: light-dark(#b4232a, #ff8c8c) }

.verdict {
  display: flex; flex-wrap: wrap; gap: 1rem; align-items: center; padding: 1.25rem 1.5rem;
  border: 1px solid color-mix(in srgb, var(--tone) 35%, transparent); border-radius: var(--radius);
  background: color-mix(in srgb, var(--tone) 7%, var(--card));
}
.verdict > svg { width: 2.5rem; height: 2.5rem; flex: none; color: var(--tone) }
.verdict h2 { font-size: 1.3rem; color: var(--tone) }
.verdict .reasons { flex: 1 1 14rem; display: grid; gap: 0.2rem }
.next-hitch { display: grid; text-align: end }
.next-hitch strong { font-size: 1.3rem }

.paper { display: grid; gap: 0.75rem }
.paper, .paper h3 { scroll-margin-block: calc(var(--look-bars) + 0.5rem) }
.paper > *, .reasons > * { margin: 0 }
.paper:not(.tone-neutral) { border-inline-start: 4px solid var(--tone) }
.paper:not(.tone-neutral) .renewal .figure { color: var(--tone) }
.paper > header h3 { flex: 1 1 9rem }
.card-footer:empty { display: none }
@media (width > 40rem) { .advice { margin-inline-start: auto } }
.paper h3 { font-size: 1.1rem }
.facts { display: grid; grid-template-columns: repeat(auto-fit, minmax(15rem, 1fr)); gap: 1rem 1.5rem }
.facts > div { display: grid; gap: 0.15rem; align-content: start }
.facts dt, .facts dd { margin: 0; font-size: 0.9rem; font-weight: 400; color: var(--muted-foreground) }
.facts .figure { font-size: 1.1rem; font-weight: 600; color: var(--foreground) }
.facts .undo { margin-top: 0.35rem }
.date-form { display: flex; flex-flow: row wrap; gap: 0.5rem; align-items: start; color: var(--foreground) }

@media (max-width: 40rem) {
  .verdict { padding: 1rem; align-items: start }
  .next-hitch { flex-basis: 100%; text-align: start }
}

/* Each lane of a timeline has its bars placed by their `left` and `width`. */
:root {
  --sea: light-dark(#0b5c8a, #58a9dc);
  --valid: light-dark(#23874f, #4cc182);
  --renew: light-dark(#f6c453, #9a7017);
  --lapse: light-dark(#d43c43, #f07178);
}
.timeline { display: grid; grid-template-columns: fit-content(16rem) 1fr; column-gap: 1rem; align-items: center }
.lane-name { font-size: 0.9rem; overflow: hidden; text-overflow: ellipsis; white-space: nowrap }
.lane, .months { position: relative; height: 2.1rem; print-color-adjust: exact }
.lane > div, .month { position: absolute; inset-block: 0 }
.months { grid-column: 2; height: 1.5rem; font-size: 0.8rem; color: var(--muted-foreground) }
.month { container-type: inline-size; border-left: 1px solid var(--border) }
.month span { padding-left: 0.25rem }
@container (max-width: 1.75rem) { .month span { display: none } }
.lane > :is(.hitch, .last-break, .missed) { inset-block: 0.25rem; border-radius: 3px }
.lane > .cover { inset-block: 0.8rem; border-radius: 0 4px 4px 0 }
.hitch { background: var(--sea) }
.shadow { background: color-mix(in srgb, var(--sea) 10%, transparent) }
.last-break { background: var(--renew) }
.missed { border: 2px solid var(--lapse); background: color-mix(in srgb, var(--lapse) 18%, transparent) }
.cover { background: var(--valid) }
.cover.unverified { background: repeating-linear-gradient(120deg, var(--valid) 0 3px, transparent 3px 6px) }
.legend { display: flex; flex-wrap: wrap; gap: 0.3rem 1.25rem; margin: 0; padding: 0; font-size: 0.85rem; color: var(--muted-foreground) }
.legend li { display: flex; align-items: center; gap: 0.4rem; margin: 0 }
.legend i { width: 1.25rem; height: 0.75rem; border-radius: 2px; print-color-adjust: exact }

@media (max-width: 40rem) {
  .timeline { grid-template-columns: 1fr }
  .months { grid-column: 1 }
  .lane-name { margin-top: 0.35rem; font-size: 0.8rem }
}

.strip { min-width: 12rem }
.strip .lane { height: 1.4rem; background: linear-gradient(var(--border), var(--border)) center / 100% 2px no-repeat }
.due:not(.tone-neutral) strong { color: var(--tone) }
.follow-up { justify-items: start }
.due small, .follow-up small { white-space: normal }
.starts details { border: 0 }
