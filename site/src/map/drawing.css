.patterns { position: absolute; width: 0; height: 0 }
#scrub circle { fill: var(--scrub-dot) }
#hatch rect { fill: var(--reject) }
#hatch path { stroke: var(--alarm); stroke-width: 0.3; opacity: 0.45 }

.drawing { stroke-linejoin: round; stroke-linecap: round }
.drawing text { font-size: 11px; text-anchor: middle; dominant-baseline: central; fill: var(--ink) }
.edge, .boundary { fill: none; vector-effect: non-scaling-stroke }

/* The stroke covers the hairlines that rounding leaves between a region's parts. */
.fill { fill: currentColor; stroke: currentColor; vector-effect: non-scaling-stroke }

.field-land { fill: var(--scrub) }
.leftover { fill: url(#scrub) }
.boundary { stroke: var(--ink); stroke-width: 2 }
.beacon { fill: var(--ink) }
.drawing .beacon-name { font-weight: 700 }
.drawing .side-length { fill: var(--faint-ink); font-style: italic; stroke: var(--paper); stroke-width: 4; paint-order: stroke }

.stream-bank .fill { color: var(--bank) }
.stream { fill: none; stroke: var(--water); stroke-width: 2.6 }
.water-point .fill { color: var(--water) }
.drop { fill: white }

.garden .fill { color: var(--garden) }
.shade-1 .fill { color: color-mix(in oklab, var(--garden) 86%, var(--scrub)) }
.shade-2 .fill { color: color-mix(in oklab, var(--garden) 92%, var(--hedge)) }
.garden .edge { stroke: var(--hedge) }
.house { fill: var(--roof); stroke: var(--hedge); stroke-width: 0.15 }
.plot text { font-size: 12px; font-weight: 700 }

.reject .fill { fill: url(#hatch); stroke: none }
.reject .edge { stroke: var(--alarm) }
.cross circle { fill: var(--alarm) }
.cross path { stroke: var(--paper); stroke-width: 1.8 }

.roads .fill { color: var(--murram) }
.roads .edge { stroke: var(--murram-edge) }
.cut-off, .narrow { fill: var(--dead-road) }
.drawing .road-name { fill: white; font-weight: 700; letter-spacing: 0.08em }
.drawing .road-name.warning { fill: var(--alarm); stroke: var(--paper); stroke-width: 4; paint-order: stroke }

.gate circle { fill: var(--ink) }
.gate path { fill: none; stroke: var(--paper); stroke-width: 2 }
.gate text { font-weight: 700 }

.needle { fill: var(--ink) }
.scale-bar { fill: none; stroke: var(--ink); stroke-width: 1.5 }
