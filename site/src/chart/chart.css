.chart { display: grid; gap: .75rem; min-width: 0; margin: 0; break-inside: avoid }
.frame { display: grid; grid-template: clamp(15rem, 42vh, 27rem) 2.5rem / 2.25rem minmax(0, 1fr); padding: .25rem .5rem 0 0 }
.frame > svg { grid-area: 1 / 2; width: 100%; height: 100%; overflow: visible; clip-path: inset(-5px); cursor: crosshair; touch-action: pan-y; box-shadow: -1px 1px 0 var(--muted-foreground) }
.tools { justify-content: end; padding-inline-start: 2rem }
.pointer { stroke: var(--muted-foreground); vector-effect: non-scaling-stroke }
.allowed { fill: var(--allowed) }
.excess { fill: var(--fault-ink); fill-opacity: .5 }

@media print { .tools { visibility: hidden } }
