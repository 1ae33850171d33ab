header { display: flex; align-items: center; justify-content: space-between }

/* Room for the longest story keeps the bars still while a corner is dragged. */
.story { min-height: 3lh }

.bars { display: grid; grid-template-columns: 3.2rem 1fr; align-items: center; gap: 0.3rem }
.bar { position: relative; display: flex; height: 1.3rem; overflow: hidden; border-radius: 0.3rem }
.bar span { transition: width 120ms }

.bar .cost {
  position: absolute;
  inset: 0 0 0 auto;
  background: repeating-linear-gradient(135deg, #0d7d55 0 1.5px, transparent 0 6px);
}

.fill-buyers { background: var(--buyers) }
.fill-sellers { background: var(--sellers) }
.fill-government { background: var(--government) }
.fill-lost { background: var(--lost) }

dl { display: grid; grid-template-columns: 1fr auto auto; gap: 0; margin: 0 }

dl div {
  display: grid;
  grid-column: 1 / -1;
  grid-template-columns: subgrid;
  padding-block: 0.25rem;
}

.link { align-self: start; margin-top: auto }
dt { display: flex; align-items: center; gap: 0.5rem; color: inherit; font: inherit }
dd { margin: 0; padding-inline-start: 0.9rem; text-align: end; font-variant-numeric: tabular-nums }
.dot { flex: none; width: 0.7rem; height: 0.7rem; border-radius: 50% }
.change { color: var(--muted-foreground) }
.share, .total { font-weight: 600 }
.total { padding-top: 0.35rem; border-top: 1px solid var(--border) }
dt.total { grid-column: span 2 }

/* A phone may have no room for two long sums side by side. */
@media (max-width: 32rem) {
  dl div { display: flex; flex-wrap: wrap; justify-content: end }
  dt { flex: 1 }
  .share { min-width: 5.5rem }
}
