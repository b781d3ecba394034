.inspector {
  position: absolute;
  bottom: 0.75rem;
  left: 0.75rem;
  display: flex;
  flex-wrap: wrap;
  gap: 0.4rem 1rem;
  align-items: center;
  max-width: calc(100% - 9.5rem);
  padding: 0.45rem 0.5rem 0.45rem 0.9rem;
  border-left: 4px solid var(--marker);
  border-radius: var(--radius);
  background: var(--card);
  box-shadow: 0 1px 8px #0003;
  font-size: 0.875rem;
}
h2, p, dl, dd { margin: 0 }
h2 { font-size: 1.1rem }
h2 small { display: block; font: 0.75rem var(--font-sans) }
dl { display: contents }
dt, label { gap: 0; color: var(--muted-foreground); font-size: 0.75rem; font-weight: 400 }
dd { font-weight: 600 }
input { width: 4.8rem; min-height: 1.8rem; height: 1.8rem; padding-block: 0 }

@media (max-width: 52rem) {
  .inspector { position: static; max-width: none; border-radius: 0 }
}
