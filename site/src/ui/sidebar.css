aside { overflow-y: auto; border-left: 1px solid var(--border); background: var(--card) }
.summary { display: grid; gap: 0.9rem; padding: 1rem 1.25rem }
