li {
  --swatch-size: 3.25rem;
  display: grid;
  grid-template-columns: auto 10.5rem minmax(0, 5fr) minmax(0, 4fr) auto;
  gap: .5rem .9rem;
  align-items: center;
  padding-block: .7rem;
  border-top: 1px solid var(--border);
}

.what { display: grid; grid-template-columns: minmax(0, 1fr); gap: .15rem }
li > :global(.picker) { align-self: end }

li > :global(details), .notes { grid-column: 2 / -1 }
.notes { display: grid; gap: .15rem }
.notes:empty { display: none }
.notes small { display: flex; gap: .35rem; align-items: start }
.notes :global(svg) { flex: none; width: 1.1em; height: 1.4em }
.impossible { color: var(--alarm) }

@container (max-width: 42rem) {
  li { grid-template-columns: auto minmax(0, 1fr) auto }
  li > :global(.picker), li > :global(details), .notes { grid-column: 1 / -1 }
  li > button { grid-area: 1 / 3 }
}
