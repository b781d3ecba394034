@import "stet/look";

@palette { color: #2f6b3f; gray: warm }

:root { --font-heading: "Iowan Old Style", Charter, Georgia, "DejaVu Serif", serif }

/* The map's colours. They're set again on .light, so that the printed draft is always on white. */
:root, .light {
  --paper: light-dark(#f7f2e6, #1d1c18);
  --ink: light-dark(#2b2a22, #f1ecdd);
  --faint-ink: light-dark(#6d6754, #b0aa96);
  --scrub: light-dark(#ecdfb8, #45402c);
  --scrub-dot: light-dark(#bfa968, #7d7349);
  --garden: light-dark(#b4d18a, #4c7040);
  --hedge: light-dark(#486b35, #1b2d16);
  --roof: light-dark(#fffdf5, #26331f);
  --murram: light-dark(#b25a34, #a85633);
  --murram-edge: light-dark(#7d3b1f, #55270f);
  --dead-road: light-dark(#77736c, #66635d);
  --bank: light-dark(#b5dad3, #2d5555);
  --water: light-dark(#3585b5, #4a9bcc);
  --reject: light-dark(#f8dcd4, #532d29);
  --alarm: light-dark(#c0352b, #f08a7e);
  --marker: light-dark(#ffcf33, #ffd84d);
}

/* A column of figures with their total. */
.sums { display: grid; gap: 0.1rem; margin: 0; font-size: 0.875rem; font-variant-numeric: tabular-nums }
.sums > div { display: flex; gap: 0.75rem; align-items: baseline }
.sums dt { flex: 1; margin: 0; color: inherit; font-size: inherit; font-weight: inherit }
.sums dd { margin: 0; text-align: right; white-space: nowrap }
.sums dd:last-child { min-width: 5.2rem }
.sums .total { margin-top: 0.2rem; padding-top: 0.3rem; border-top: 1px solid var(--border); font-weight: 700 }
.sums .muted { font-weight: 400 }

/* Tables with many short rows. */
.compact { --row-background: transparent; background: none }
.compact table { width: 100% !important; min-width: 0 !important; font-size: 0.85rem }
.compact th, .compact td { height: auto; padding: 0.2rem 0.5rem }
.compact input { height: 1.7rem; min-height: 0; padding-block: 0; text-align: right }
