.readiness.panel { flex-direction: row; align-items: center; gap: 0.8rem }
.readiness > :global(svg) { flex: none; width: 1.5rem; height: 1.5rem; color: #c47a08 }
.ready > :global(svg) { color: #14946a }

p { flex: 1; color: var(--muted-foreground) }
strong { display: block; color: var(--foreground) }
