.headline { display: flex; flex-wrap: wrap; gap: 0.5rem 0.75rem; justify-content: space-between; margin: 0 }
.headline div { display: grid; gap: 0.1rem }
.headline dt, .headline dd { margin: 0; font-size: 0.85rem }
.headline dt { color: var(--muted-foreground) }
.headline .figure {
  font-size: 1.5rem;
  font-weight: 700;
  line-height: 1.2;
  font-variant-numeric: tabular-nums;
  white-space: nowrap;
}
.figure small { font-size: 0.9rem; font-weight: 400; color: inherit }

.land-use { display: grid; gap: 0.5rem; print-color-adjust: exact }
.bar { display: flex; height: 0.7rem; overflow: hidden; border-radius: 0.35rem }
.swatch { display: inline-block; width: 0.7rem; height: 0.7rem; margin-right: 0.5rem; border-radius: 2px }
[data-use=plots] { background: var(--garden) }
[data-use=roads] { background: var(--murram) }
[data-use=stream_bank] { background: var(--bank) }
[data-use=water_point] { background: var(--water) }
[data-use=rejects] { background: repeating-linear-gradient(135deg, var(--reject) 0 3px, var(--alarm) 3px 4px) }
[data-use=leftover] { background: var(--scrub) }

.warnings { display: grid; gap: 0.25rem; margin: 0; padding: 0; list-style: none; font-size: 0.875rem }
.warnings:empty { display: none }
.warnings li { display: flex; gap: 0.5rem; margin: 0; color: var(--alarm) }
.warnings :global(svg) { flex: none; margin-top: 0.15em }
