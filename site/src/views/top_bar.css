header {
  display: flex;
  flex-wrap: wrap;
  align-items: center;
  justify-content: space-between;
  gap: 0.5rem 1rem;
  padding-block: 0.7rem;
}

h1 { display: flex; align-items: center; gap: 0.6rem; margin: 0; font-size: 1.35rem }
h1 img { width: 1.6rem }
.screens { display: flex; align-items: center; gap: 1rem; margin-inline-start: 1rem }
.row { --gap: 0.35rem; margin-inline-start: auto }

.earlier { display: grid; margin-top: 0.25rem; border-top: 1px solid var(--border) }
.earlier small { padding: 0.4rem 0.5rem 0.2rem }
.earlier :global(button) { height: auto; white-space: normal }

@media (max-width: 32rem) {
  .screens { flex: 1; justify-content: space-between; margin: 0 }
}
