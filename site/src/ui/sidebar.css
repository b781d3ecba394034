aside { overflow-y: auto; border-left: 1px solid var(--border); background: var(--card) }
.summary { display: grid; gap: 0.9rem; padding: 1rem 1.25rem }
aside :global([role=tablist]) { padding-inline: 1.25rem }

.settings { display: grid; gap: 0.75rem; margin: 0; padding: 1rem 1.25rem }
.settings :global(h3) { margin: 0.25rem 0 -0.25rem; font-size: 0.95rem }
.settings :global(p) { margin: 0; font-size: 0.85rem }
.settings :global(label) { gap: 0.15rem; font-size: 0.8rem }
.settings :global(input) { width: 100%; min-width: 0 }
.settings :global(.field-pairs) { display: grid; grid-template-columns: 1fr 1fr; gap: 0.6rem }
.settings :global(.field-triples) { display: grid; grid-template-columns: 1fr 1fr 1fr; gap: 0.6rem }
