.room-card {
  display: flex;
  flex-direction: column;
  overflow: hidden;
  border: 1.5px solid var(--cap);
  border-radius: 1rem;
  background: var(--card);
  overflow-wrap: anywhere;
  break-inside: avoid;
  print-color-adjust: exact;
}

header {
  display: flex;
  flex-wrap: wrap;
  gap: 0 1rem;
  justify-content: space-between;
  align-items: end;
  min-height: 4.6rem;
  padding: .7rem 1rem 0;
  border-bottom: .35rem solid var(--cart-yellow);
  background: var(--wall);
}

h3 { margin: 0 0 .5rem; font-size: 1.25rem; font-weight: 800 }
.bring { --bottle-height: 3.6rem; display: flex; flex-wrap: wrap; gap: .2rem }

.line {
  --swatch-size: 1.9rem;
  display: grid;
  grid-template-columns: auto minmax(0, 2fr) minmax(0, 3fr);
  gap: .65rem;
  align-items: start;
  margin: 0 1rem;
  padding-block: .6rem;
}

p.line { display: block }
.line + .line { border-top: 1px solid var(--border) }
.spot, li div { display: grid; line-height: 1.25 }
ul { display: grid; gap: .4rem; margin: 0; padding: 0; list-style: none }
li { display: flex; gap: .5rem; align-items: start }
li > :global(svg) { flex: none; width: 1.36em; height: 1.36em }
.uncovered { color: var(--alarm) }
.uncovered small { color: inherit }
.warnings { margin-top: auto; padding: .7rem 1rem; background: color-mix(in srgb, var(--alarm) 9%, var(--card)); font-size: .85rem }
.warnings:empty { display: none }

/* In a large building, the cards that are far down aren't laid out until they're scrolled to. */
@media screen {
  .room-card:nth-child(n + 25) { content-visibility: auto; contain-intrinsic-block-size: auto 30rem }
}

@media print {
  .room-card, .warnings { display: block }
  .room-card { overflow: clip }
  .room-card + .room-card { margin-top: 1rem }
  header { break-after: avoid }
  header, .line { break-inside: avoid }
  .warnings li + li { margin-top: .4rem }
}
