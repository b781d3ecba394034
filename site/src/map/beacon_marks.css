.peg { fill: var(--ink) }
.leaders { fill: none; stroke: var(--ink); stroke-width: 0.75; vector-effect: non-scaling-stroke }

.label {
  font-size: 12px;
  font-weight: 700;
  text-anchor: middle;
  dominant-baseline: central;
  fill: var(--ink);
  stroke: var(--paper);
  stroke-width: 5;
  stroke-linejoin: round;
  paint-order: stroke;
}
