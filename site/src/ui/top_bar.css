header {
  display: flex;
  gap: 0.25rem;
  align-items: center;
  padding: 0.5rem 1rem;
  border-bottom: 1px solid var(--border);
  background: var(--card);
}
header > :global(svg) { flex: none; width: 1.5rem; height: 1.5rem; color: var(--murram) }
h1 { flex: 1; margin: 0 0.4rem; font-size: 1.2rem; line-height: 1.1 }
