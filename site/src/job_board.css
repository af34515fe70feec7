section { display: grid; gap: .6rem; align-content: start }
.board { columns: 22rem; column-gap: .75rem }

article {
  margin-bottom: .75rem;
  padding: .7rem .85rem .5rem;
  border: 1px solid var(--border);
  border-radius: .8rem;
  background: var(--card);
  break-inside: avoid;
}

h3 { margin: 0 0 .2rem; font-size: 1rem; overflow-wrap: anywhere }

.line {
  --swatch-size: 1.6rem;
  display: grid;
  grid-template-columns: auto minmax(6.5rem, 1fr) auto;
  gap: .55rem;
  align-items: center;
  padding-block: .25rem;
}

.spot { display: grid; line-height: 1.15; overflow-wrap: anywhere }
.spot small { font-size: .72rem }
.tasks { display: flex; flex-wrap: wrap; gap: .25rem; justify-content: end }

.task {
  display: inline-flex;
  gap: .25rem;
  align-items: center;
  width: auto;
  height: 1.65rem;
  padding: 0 .55rem 0 .2rem;
  border: 1px solid var(--border);
  border-radius: 1rem;
  font-size: .8rem;
  white-space: nowrap;
  transition: background-color .2s;
}

/* An icon is as wide as a bottle's number, so that nothing moves when a job is covered. */
.task > :global(svg) { width: 1.36em; height: 1.36em }
.chosen { display: flex; margin-inline-end: -.15rem }
.chosen :global(svg) { fill: currentColor }
.task:hover { border-color: var(--foreground) }
[data-state=open] > :global(svg) { color: var(--muted-foreground) }
[data-state=covered] { border-color: var(--bottle); background: color-mix(in srgb, var(--bottle) 28%, var(--card)) }
[data-state=would_cover] { border-color: var(--primary); background: var(--primary); color: var(--primary-foreground) }
[data-state=impossible] { border-color: var(--alarm); border-style: dashed; color: var(--alarm) }
[data-state=would_harm] { border-color: var(--alarm); background: var(--alarm); color: var(--card) }

/* The board stays in sight while the list beside it is scrolled. */
@media (min-width: 52.01rem) {
  section { position: sticky; top: 4rem; max-height: calc(100dvh - 4.5rem); overflow-y: auto }
}
