.sheet { display: block; background: white; color: var(--ink); font-size: 0.9rem; print-color-adjust: exact; --paper: white }
header { display: flex; gap: 1rem; align-items: center; justify-content: space-between }
h2 { margin: 0; font: 700 1.5rem var(--font-heading); overflow-wrap: anywhere }
h3 { margin: 0; font-size: 1rem; break-after: avoid }
small { display: block; color: var(--faint-ink); font: 0.95rem var(--font-sans) }
.sheet :global(p) { margin-bottom: 0 }
.sheet > :global(:not(header, svg)) { margin-top: 0.8rem }

.stamp {
  flex: none;
  margin: 0.3rem 0.3rem 0 0;
  padding: 0.2rem 0.8rem;
  border: 2px solid;
  border-radius: 4px;
  color: var(--alarm);
  font-size: 1.1rem;
  font-weight: 700;
  letter-spacing: 0.2em;
  text-align: center;
  text-transform: uppercase;
  rotate: -3deg;
}
.stamp small { color: inherit; font-size: 0.75rem; letter-spacing: 0 }

.picture { display: block; width: 100%; margin-top: 0.8rem; border: 1px solid var(--ink) }
.halves { display: grid; grid-template-columns: repeat(auto-fit, minmax(17rem, 1fr)); gap: 1rem 2rem; break-inside: avoid }
.halves section { display: grid; gap: 0.6rem; align-content: start; min-width: 0 }
.caution { color: var(--faint-ink); font-size: 0.8rem }
.plots { break-before: page }
.plots :global(:is(th, td):is(:nth-child(4), :nth-child(6))) { padding-left: 2rem }
.plots h3 { margin-bottom: 0.5rem }
.corners :global(table) { table-layout: auto !important }
.corners :global(:is(th, td):nth-child(n)) { max-width: none }
.shares-total { margin-top: 0.5rem; font-weight: 700 }
.assumptions { margin: 0; padding-left: 1.1rem }

@media screen {
  .sheet { max-width: 52rem; margin: 0 auto; padding: clamp(1rem, 4vw, 2.5rem); box-shadow: 0 2px 14px #0003 }
}

/* A phone has no room for the column that's filled in by hand. */
@media screen and (max-width: 44rem) {
  :is(.plots, .corners) :global(table) { table-layout: auto !important; font-size: 0.75rem }
  :is(.plots, .corners) :global(:is(th, td):nth-child(n)) { max-width: none; padding-inline: 0.25rem }
  .plots :global(:is(col, th, td):nth-child(6)) { display: none }
}
