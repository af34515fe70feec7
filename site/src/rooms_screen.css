.rooms { display: grid; grid-template-columns: 16.5rem minmax(0, 1fr); gap: 1.5rem; align-items: start }
aside { display: grid; grid-template-columns: minmax(0, 1fr); gap: .6rem }
.building-name { font-size: 1.1rem }

.room {
  --swatch-size: 1.1rem;
  display: grid;
  grid-template-columns: minmax(0, 1fr) auto;
  gap: .35rem .5rem;
  align-items: baseline;
  flex: 1;
  width: 100%;
  padding-block: .3rem .45rem;
  text-align: start;
  overflow-wrap: anywhere;
}

.samples { grid-column: 1 / -1; display: flex; flex-wrap: wrap; gap: .2rem }
aside :global(li:has([aria-current])) { border-color: var(--primary); background: var(--tint) }

.starters { display: grid; grid-template-columns: repeat(auto-fill, minmax(12rem, 1fr)); gap: .75rem; margin-top: 1rem }
.starter { --swatch-size: 1.8rem; display: grid; justify-content: start; gap: .5rem; padding: .9rem; border: 1px solid var(--border); border-radius: .8rem; text-align: start }
.starter:hover { border-color: var(--primary); background: var(--tint) }

@media (max-width: 52rem) {
  .rooms { grid-template-columns: minmax(0, 1fr) }
}
