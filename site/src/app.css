@media screen {
  .planner { display: flex; flex-direction: column; height: 100dvh }
  .workspace { display: grid; grid-template-columns: 1fr 25rem; flex: 1; min-height: 0 }

  .desk { display: none; padding: clamp(0rem, 2vw, 1.5rem); background: var(--paper) }
  .desk.shown { display: block }

  .draft-bar {
    position: sticky;
    top: 0;
    z-index: 5;
    display: flex;
    flex-wrap: wrap;
    align-items: center;
    gap: 0.5rem;
    padding: 0.5rem 1rem;
    border-bottom: 1px solid var(--border);
    background: var(--card);
  }
  .draft-bar button:first-child { margin-right: auto }
}

@media print {
  .planner, .draft-bar { display: none }
}
@page { margin: 12mm }

/* On a phone the map comes first, and the page scrolls on to the figures. */
@media screen and (max-width: 52rem) {
  .planner { height: auto }
  .workspace { display: block }
}
