/* The list comes first on a phone, and is on the right where there's room. */
@media screen and (width > 58rem) {
  aside { grid-area: 1 / 2; align-self: start }
}

.viewed { display: flex; flex-direction: column; gap: 0.85rem; min-width: 0 }
.empty { order: -1; align-items: center }
