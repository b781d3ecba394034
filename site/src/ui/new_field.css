.new-field { width: 40rem; max-width: calc(100vw - 2rem) }
.entry { display: grid; grid-template-columns: repeat(auto-fit, minmax(12rem, 1fr)); gap: 1rem }
textarea { min-height: 11rem; max-height: 16rem; font-family: ui-monospace, monospace; font-size: 0.85rem }
.preview { display: grid; place-content: center; padding: 0.75rem; border-radius: var(--radius); background: var(--paper) }
.preview p { margin: 0; font-size: 0.85rem; text-align: center }
svg { width: 100% }
path { fill: var(--scrub); stroke: var(--ink); stroke-width: 1.5; vector-effect: non-scaling-stroke }
