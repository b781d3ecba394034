path { fill: none; stroke-linecap: round; stroke-linejoin: round; vector-effect: non-scaling-stroke }
.wash { fill: var(--marker); opacity: 0.25 }
.outline { stroke: var(--marker); stroke-width: 3 }
.way-in { stroke: var(--marker); stroke-width: 4; stroke-dasharray: 1 8 }

.measure {
  font-size: 11px;
  font-weight: 700;
  text-anchor: middle;
  dominant-baseline: central;
  fill: var(--ink);
  stroke: var(--paper);
  stroke-width: 3.5;
  stroke-linejoin: round;
  paint-order: stroke;
}

@media (prefers-reduced-motion: no-preference) {
  .way-in { animation: walk 0.6s linear 6 }
}
@keyframes walk { to { stroke-dashoffset: -9 } }
