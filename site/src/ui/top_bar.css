header {
  display: flex;
  gap: 0.25rem;
  align-items: center;
  padding: 0.5rem 1rem;
  border-bottom: 1px solid var(--border);
  background: var(--card);
}
header > :global(svg) { flex: none; width: 1.5rem; height: 1.5rem; color: var(--murram) }
h1 { flex: 1; margin: 0 0.4rem; font-size: 1.2rem; line-height: 1.1 }

.choices { display: grid }
.choices :global(button) { justify-content: start; width: 100%; font-weight: 400 }
.choices :global(button:not(:hover)) { background: none }

@media (max-width: 44rem) {
  header { flex-wrap: wrap; justify-content: space-between; gap: 0.4rem 0; padding: 0.5rem }
  h1 { flex-basis: calc(100% - 2.5rem); font-size: 1.1rem }
  .primary :global(svg) { display: none }
  header :global(button:not(.icon)) { padding-inline: 0.55rem }
}
