.empty h1 { font-weight: 800 }
.weeks { display: flex; gap: .6rem; align-items: center; justify-self: start }
.stock { display: inline-flex; gap: .4rem; align-items: center; font-weight: 400 }
.stock > :global(input) { max-width: 4.25rem }
.unit { min-width: 6ch; text-align: start }

.product { --bottle-height: 2.8rem; display: grid; grid-template-columns: 2rem auto; gap: 0 .7rem; align-items: center; line-height: 1.25 }
.product > :global(svg) { grid-row: span 2; justify-self: center }
.product small { font-weight: 400 }

.total { margin: 0; font-size: 1.25rem; font-weight: 800; text-align: end; break-before: avoid }
.left-out { margin: 0 }

/* Four figures to a line would break a long number in two. */
@media screen and (max-width: 40rem) {
  .order :global(tbody tr) { display: grid; grid-template-columns: 1fr 1fr }
  .order :global(tbody tr)::before, .order :global(tbody tr)::after { display: none }
  .order :global(tbody .card-top) { grid-column: 1 / -1 }
}

@media print {
  .button { display: none }
}
