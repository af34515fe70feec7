h1 { font-weight: 800 }
.filters select { width: auto; max-width: 100% }

.product {
  --bottle-height: 2.4rem;
  display: grid;
  grid-template-columns: 1.7rem auto;
  gap: 0 .7rem;
  justify-content: start;
  line-height: 1.25;
  text-align: start;
  white-space: nowrap;
}

.product > :global(svg) { grid-row: span 2; justify-self: center }

@media (max-width: 40rem) {
  .filters > :global(*) { flex: 1 1 100% }
}
