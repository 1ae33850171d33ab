header, .open-sketch {
  display: flex;
  align-items: center;
  justify-content: space-between;
  gap: 0.6rem;
}
.open-sketch p, .question { flex: 1; min-width: 0; overflow-wrap: anywhere }
small { display: block }
.question .row { --gap: 0.25rem; margin-top: 0.35rem }
.name { display: block; width: 100%; font-weight: 600; text-align: start; white-space: normal }
section :global(li:has([aria-current="true"])) {
  border-color: var(--primary);
  outline: 1px solid var(--primary);
}
