input { width: 5rem; min-width: 0; text-align: end; font-variant-numeric: tabular-nums }

@media print {
  input { width: 5ch; padding: 0; border: 0; outline: 0; background: none; box-shadow: none }
}
