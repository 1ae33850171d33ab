.key-figure { position: relative }
.key-figure > svg { display: block; width: 100%; max-width: 36rem; margin-inline: auto }

/* It's under the figure, or in the margin where there's room, so the figure never moves for it. */
.try-another { display: flex; margin: 0 auto 0.6rem }
@media screen and (width >= 80rem) {
  .try-another { position: absolute; top: 2.5rem; right: 0 }
}

header {
  display: flex;
  flex-wrap: wrap;
  align-items: center;
  justify-content: space-between;
  gap: 0.5rem;
}
h2 small { font-family: var(--font-sans); font-size: 0.8em; font-weight: normal }

.choices { --background: var(--card) }
.choices :global(td) { padding-block: 0.2rem }
.choices :global(th), .choices :global(th *) { text-align: start }

.choice {
  display: flex;
  flex-wrap: wrap;
  align-items: center;
  gap: 0.2rem 0.5rem;
  min-width: min(11.5rem, 16vw);
  min-height: 2.3rem;
  text-align: start;
}

.choice label { min-width: 5.6rem }
.choice .input { width: 5.2rem; gap: 0.3rem; padding-inline: 0.4rem }
.choice .input input { min-width: 0; padding-inline: 0; text-align: end; font-weight: 600 }

.parts { display: grid; gap: 0.7rem; margin: 0; padding: 0 }
.parts li {
  display: grid;
  grid-template-columns: 2.6rem minmax(0, 1fr) auto;
  gap: 0.5rem;
  margin: 0;
}
.note { font-size: 0.93em }

/* On a phone each row is a card, and each of its blanks takes a line. */
@media screen and (max-width: 32rem) {
  .choices :global(:is(tbody tr, tbody tr > *)) { display: block }
}
