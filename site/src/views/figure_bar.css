.row { --gap: 1rem }

@media (max-width: 32rem) {
  .row { --gap: 0.3rem }
  .segmented button { padding-inline: 0.45rem }
}
