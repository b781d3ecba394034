.map { position: relative; min-width: 0; min-height: 0; background: var(--paper) }
.frame { position: relative; height: 100% }

#map {
  position: absolute;
  inset: 0;
  width: 100%;
  height: 100%;
  touch-action: none;
  user-select: none;
}
#map.over-grip { cursor: grab }
#map.over-grip:active { cursor: grabbing }
#map.drawing-new, #map.drawing-new:active { cursor: crosshair }

.handle circle { fill: var(--paper); stroke: var(--ink); stroke-width: 1.8 }
.handle.chosen circle { fill: var(--marker) }
.handle.new { opacity: 0.7 }
.handle.new circle, .handle.new path { stroke: var(--ink); stroke-width: 1 }

.tools { position: absolute; top: 0.75rem; left: 0.75rem; box-shadow: 0 1px 6px #0003 }

.hint {
  position: absolute;
  bottom: 0.75rem;
  left: 0.75rem;
  max-width: calc(100% - 10rem);
  margin: 0;
  padding: 0.25rem 0.5rem;
  border-radius: var(--radius);
  background: color-mix(in srgb, var(--paper) 85%, transparent);
  color: var(--faint-ink);
  font-size: 0.85rem;
  pointer-events: none;
}
.hint.problem { color: var(--alarm); font-weight: 600 }

@media (max-width: 52rem) {
  .frame { height: min(62dvh, 100vw) }
  .hint { position: static; max-width: none; min-height: 3rem; padding: 0.25rem 0.75rem 0.5rem }
  .tools { top: 0.5rem; left: 0.5rem }
}
@media (max-width: 34rem) {
  .tools :global(svg), #map :global(.compass) { display: none }
}
