.survey { break-before: page }
.survey > section { margin-top: 1rem }
h2 { margin: 0; font: 700 1.25rem var(--font-heading) }
h3 { margin: 0 0 0.4rem; font-size: 1rem; break-after: avoid }
.note { margin-top: 0.4rem }
h4 { margin: 0.6rem 0 0.2rem; font-size: 0.9rem; break-after: avoid }
small { font-weight: 400 }

.setting-out { display: flex; flex-wrap: wrap; gap: 0 1rem; align-items: start; break-inside: avoid }
.setting-out h3 { width: 100% }
.rings { flex: 1 1 16rem; min-width: 0 }

/* No figure may be cut short. */
.survey :global(table) { table-layout: auto !important }
.survey :global(:is(th, td):nth-child(n)) { max-width: none }
:is(.beacons, .centre-lines) :global(:is(th, td):nth-child(4)) { width: 40%; padding-left: 2rem; white-space: normal }

@media screen {
  .survey { padding-top: 1.5rem; border-top: 1px solid var(--ink) }
}
@media screen and (max-width: 44rem) {
  .survey :global(table) { font-size: 0.75rem }
  .survey :global(:is(th, td):nth-child(n)) { padding-inline: 0.25rem }
}
