.points { display: grid; gap: .5rem; justify-items: start }
ol { display: grid; gap: .375rem; width: 100%; margin: 0; padding: 0; list-style: none }
li { display: grid; grid-template-columns: 1fr 1fr auto auto; gap: .25rem; align-items: start; margin: 0 }
li > div { min-width: 0 }
li > button { margin-top: .2rem }
input { width: 100%; min-width: 0; text-align: end; font-variant-numeric: tabular-nums }
label > span { padding-inline: 0 .625rem; color: var(--muted-foreground) }
.lines { display: flex; gap: .75rem; align-items: center }
