.amount {
  display: grid;
  grid-template-columns: 1fr 7.5rem;
  align-items: center;
  gap: 0.5rem;
}

.amount [type="range"] { grid-column: 1 / -1; width: 100% }
.amount .input input { min-width: 0; text-align: end; font-weight: 600 }

.suggestions {
  display: flex;
  flex-wrap: wrap;
  align-content: start;
  gap: 0.35rem;
  min-height: 3.4rem;
}

.suggestions small { flex-basis: 100% }
.suggestions button { padding-inline: 0.55rem; border-radius: 1rem }
.suggestions [aria-pressed="true"] { background: var(--primary); color: var(--primary-foreground) }

section :global([role="tablist"]) { justify-content: space-between; gap: 0 }
section :global([role="tab"]) { padding-inline: 0.35rem }
