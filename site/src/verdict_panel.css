.passes { --ink: light-dark(#15703a, #5fdb8d) }
.for-now { --ink: var(--increase-ink) }
.fails { --ink: var(--fault-ink) }
.verdict { display: grid; gap: .5rem; padding: .875rem 1.25rem; border: 1px solid color-mix(in srgb, var(--ink) 35%, transparent); border-radius: calc(var(--radius) + 4px); background: color-mix(in srgb, var(--ink) 6%, var(--card)) }
h2 { display: flex; gap: .5rem; align-items: center; margin: 0; color: var(--ink); font-size: 1.25rem }
h2 :global(svg) { flex: none; width: 1.5rem; height: 1.5rem }
p { margin: 0 }
ul { display: grid; grid-template-columns: auto auto 1fr; gap: .375rem 1.25rem; max-height: 11rem; margin: 0; padding: 0; overflow: auto; list-style: none }
li { display: grid; grid-column: 1 / -1; grid-template-columns: subgrid; row-gap: 0; margin: 0 }
b { font-variant-numeric: tabular-nums; white-space: nowrap }
strong { font-weight: 500 }
span { color: var(--muted-foreground) }

@media (width < 40rem) {
  ul { grid-template-columns: auto 1fr; max-height: none }
  span { grid-column: 1 / -1 }
}

@media print { ul { max-height: none } }
