@import "stet/look";

@palette { color: #2456a6; gray: cool }

:root {
  --radius: 6px;
  --part-ink: light-dark(#b45309, #fbbf24);
  --engineer-ink: light-dark(#1d5fd1, #7cb0ff);
  --increase-ink: light-dark(#8b3dd9, #c9a2ff);
  --fault-ink: light-dark(#d61f2c, #ff6b6b);
  --allowed: color-mix(in srgb, #22b35e 13%, var(--card));
}

/* A chart, with a narrow column of figures or fields beside it. */
.bench { display: grid; grid-template-columns: minmax(0, 1fr) 20rem; gap: 1.5rem; align-items: start }
.editor { display: grid; grid-template-columns: 21rem minmax(0, 1fr); gap: 1rem 2rem; align-items: start; max-width: none }
.editor > :nth-child(n + 3) { grid-column: 1 / -1 }

/* The chart stays in view as the page scrolls, and would cover a refusal that ran under it. */
.editor > .form-error { grid-column: 1 }

/* Points that were kept from earlier could be taken for the saved ones, so the note comes first. */
.editor > .draft { order: -1 }
@media (width < 56rem) { .bench, .editor { grid-template-columns: minmax(0, 1fr) } }
@media (width >= 56rem) { .editor > :nth-child(2) { position: sticky; top: calc(var(--look-bars) + 1rem) } }
.points-table { display: grid; grid-template-columns: minmax(0, 1fr); gap: .25rem }
.points-table > p { margin: 0; color: var(--muted-foreground); font-size: .875rem }
.points-table > button { justify-self: end }

/* A list whose rows open to show their points. */
.folding > li { align-items: start }
.folding details { flex: 1; min-width: 0; padding: 0; border: 0 }
.folding summary { padding: 0 }
.folding strong { font-weight: 500 }
.folding small { display: block; color: var(--muted-foreground); font-weight: 400; overflow-wrap: anywhere }
.folding .points-table { max-width: 20rem }

.stats { margin-bottom: 1rem }
.badge.lost { color: var(--card); background: var(--fault-ink) }
.stats .for-now, .badge.for-now { color: var(--increase-ink) }
.badge.for-now { background: color-mix(in srgb, var(--increase-ink) 12%, transparent) }
.notes { white-space: pre-line; overflow-wrap: anywhere }

/* The email address after a name. In a heading, a table and the bar, it has a line of its own. */
small.address { display: inline; color: var(--muted-foreground); font-weight: 400; overflow-wrap: anywhere }
:is(h1, td, .own-name) small.address { display: block }
h1 small.address { font-size: 1rem; line-height: 1.5; letter-spacing: normal }

/* A list or a filter would cut a long line short, and two addresses may differ only at the end. */
.list small, [popover] label { white-space: normal; overflow-wrap: anywhere }

/* Stet's notices can't isolate a name that they quote, so catalogs/en.json puts it last. This keeps
   the buttons that follow it out of its paragraph. */
.field-error:has(> button) { display: flex; flex-wrap: wrap; gap: .25rem; align-items: center }

/* The bar has little room for a supervisor's own. */
.own-name .address { max-width: 16rem; overflow: hidden; text-overflow: ellipsis }
@media (width < 64rem) { .own-name:has(.address) { display: none } }

.lobby { max-width: 28rem; padding-top: 8vh }
.lobby > hgroup { text-align: center }
.wordmark { display: flex; gap: .5rem; align-items: center; justify-content: center; color: var(--foreground); font-size: 1.5rem; font-weight: 650 }
.wordmark svg { width: 1.75rem; height: 1.75rem; color: var(--primary-text) }
.lobby h1 { font-size: 1.25rem }
.motif { fill: none; stroke: var(--foreground); stroke-width: 2.5; stroke-linecap: round; stroke-linejoin: round }
.motif .limit { stroke: var(--part-ink); stroke-width: 2 }
.motif .under { fill: var(--allowed); stroke: none }
.motif .over { fill: var(--fault-ink); fill-opacity: .5; stroke: none }
p.alert { max-width: none }
.short-form { max-width: 28rem }

.sign-in { width: 100%; max-width: 26rem; margin-inline: auto }
.signed-out { visibility: hidden }
.sign-in-again { width: 26rem; border: 0; background: none; box-shadow: none }
.sign-in-again[open] { display: grid; gap: 1rem }
.sign-in-again > .row { order: -1 }
.sign-in-again::backdrop { background: var(--background) }
