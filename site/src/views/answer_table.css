.answers { grid-column: 1 / -1; --background: var(--card) }
.answers :global(td) { padding-block: 0.45rem; vertical-align: baseline }
.answers :global(tbody tr:last-child) { --row-background: var(--muted) }

small { display: block; color: var(--muted-foreground); font-size: 0.93em }
.note { font-size: 0.93em }

.letters {
  margin-inline-start: 0.6rem;
  padding: 0.05rem 0.5rem;
  border: 1px solid var(--border);
  border-radius: 1rem;
  font-size: 0.87em;
  white-space: nowrap;
}

.blank { display: block; min-width: 5rem; height: 2.2rem; border-bottom: 1px dotted }

@media print {
  .answers :global(table), .note { font-size: 8.5pt }
  .answers :global(td) { height: auto; padding-block: 0.25rem }
}

/* On a phone each row is a card, and a line of working needs all of its width. */
@media screen and (max-width: 32rem) {
  .answers :global(:is(tr:has(.letters), tr:has(.letters) > *)) { display: block }
  .answers :global(td) { padding-block: 0.2rem }
}
