line, polyline, rect { vector-effect: non-scaling-stroke }

.strengths, .frequencies { position: relative; color: var(--muted-foreground); font-size: .75rem; font-variant-numeric: tabular-nums }
.strengths > *, .frequencies > * { position: absolute; font-weight: 400; white-space: nowrap }
.strengths span { right: .5rem; translate: 0 50% }
.strengths b { top: -2rem; right: .5rem; font-weight: 600 }
.frequencies { grid-area: 2 / 2 }
.frequencies span { top: .3rem; translate: -50% 0 }
.frequencies b { bottom: 0; left: 50%; translate: -50% 0; font-weight: 600 }

.grid line { stroke: var(--foreground); stroke-opacity: .08 }
.fault { fill: var(--fault-ink); fill-opacity: .07; stroke: var(--fault-ink); stroke-opacity: .35 }
.fault-mark { stroke: var(--fault-ink); stroke-width: 10px; stroke-linecap: round }

/* The curves differ in their dashes and widths too, for those who can't tell the colors apart. */
.part { --ink: var(--part-ink) }
.standing { --ink: var(--engineer-ink); --dashes: 9 5; --style: dashed }
.increase { --ink: var(--increase-ink); --dashes: 1 5; --style: dotted }
.new_increase { --ink: var(--increase-ink); --width: 2.5px }
.former { --ink: var(--muted-foreground); --dashes: 3 4; --style: dashed; --width: 1.25px }
.planned { --ink: var(--foreground); --width: 3px }
.trace { fill: none; stroke: var(--ink); stroke-linecap: round; stroke-linejoin: round }
.trace polyline { stroke-width: var(--width, 2px); stroke-dasharray: var(--dashes, none) }
.dot { stroke-width: calc(var(--width, 2px) * 3) }

figcaption { display: grid; gap: .25rem; color: inherit; font-size: .875rem; text-align: start }
figcaption p { margin: 0; font-size: .8125rem }
.legend { display: flex; flex-wrap: wrap; gap: .25rem 1.25rem; margin: 0; padding: 0; list-style: none }
.legend li { display: flex; gap: .5rem; align-items: center; margin: 0 }
.legend li::before { content: ""; flex: none; width: 1.5rem; border-top: var(--width, 2px) var(--style, solid) var(--ink) }
.legend b { font-variant-numeric: tabular-nums; white-space: nowrap }

@media print { figcaption p { visibility: hidden } }
