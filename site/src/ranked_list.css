section { display: grid; gap: .6rem; outline: none }
.helpful { display: grid; gap: .4rem; margin: 0; padding: 0; list-style: none }

.candidate {
  display: grid;
  grid-template-columns: 2.2rem minmax(0, 1fr) auto auto;
  gap: .7rem;
  align-items: center;
  padding: .45rem .7rem;
  border: 1px solid var(--border);
  border-radius: .8rem;
  background: var(--card);
}

.candidate:hover, .candidate:focus-within { border-color: var(--primary); background: var(--tint) }
.picture { display: flex; justify-content: center }
.about, .figures { display: grid; justify-items: start; line-height: 1.3 }
.figures { justify-items: end; font-variant-numeric: tabular-nums }
.title { width: auto; font-weight: 700; text-decoration: underline dotted var(--muted-foreground) 1px; text-underline-offset: .2em }
.gain { color: var(--primary-text); font-size: 1.05rem }
.barred { display: flex; gap: .25rem; align-items: center; color: var(--alarm) }
.barred :global(svg) { width: .8rem; height: .8rem }

.set-aside { --bottle-height: 1.6rem; display: grid; grid-template-columns: 1fr 1fr; gap: .4rem; padding-block: .4rem }
.set-aside > * { display: flex; gap: .5rem; align-items: center }
