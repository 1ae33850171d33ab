@import "stet/look";

@palette { color: #5b34b8; gray: warm }

:root {
  --font-heading: "Iowan Old Style", "Palatino Linotype", Georgia, serif;
  --buyers: #6ba1f8;
  --sellers: #f7b64a;
  --government: #4cbb93;
  --lost: #e8677f;
}

@media screen {
  html, body { background: light-dark(#f4f1ea, #161412) }

  .desk { max-width: 82rem; margin-inline: auto; padding: 0 1.25rem 2.5rem }

  main {
    display: grid;
    grid-template-columns: minmax(0, 1fr) 24.5rem;
    gap: 0.85rem;
  }

  aside { display: flex; flex-direction: column; gap: 0.85rem }
  aside > :nth-child(2) { flex: 1 }

  .panel {
    display: flex;
    flex-direction: column;
    gap: 0.65rem;
    min-width: 0;
    padding: 0.9rem 1.1rem;
    border: 1px solid var(--border);
    border-radius: 0.8rem;
    background: var(--card);
    color: var(--foreground);
  }
}

.panel h2 { margin: 0; font-size: 1.15rem }
.panel p { margin: 0 }

/* Pointing at a share picks out its area, which helps most where a subsidy's areas overlap. */
.area { transition: opacity 150ms }

main:has(.row-buyers:hover) .area:not(.buyers),
main:has(.row-sellers:hover) .area:not(.sellers),
main:has(.row-government:hover) .area:not(.government),
main:has(.row-lost:hover) .area:not(.lost) {
  opacity: 0.12;
}

/* Messages keep to the left, since the controls are on the right. */
@media screen and (width > 58rem) {
  .toasts { --toasts-inset: auto auto 1rem 1rem }
}

@media screen and (max-width: 58rem) {
  .desk { padding-inline: 0.6rem }
  main { grid-template-columns: minmax(0, 1fr) }
}

/* On a phone the figure is half its size, so it takes all the width and its words are enlarged. */
@media screen and (max-width: 32rem) {
  .drawing { margin-inline: -0.6rem; padding-inline: 0; border-inline: 0; border-radius: 0 }
  .drawing > div { padding-inline: 0.6rem }
  .picture :is(.price, .quantity, .key-quantity, .axis-name, .legend-name) { font-size: 19px }
  .picture :is(.letter, .key-price[font-size="14"]) { font-size: 17px }
}

@media print {
  .desk .screen-only { display: none }
  .desk { padding-inline: 0.75rem }
  .drawing { max-width: 135mm; margin-inline: auto }
}
