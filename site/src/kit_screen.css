.workbench { display: grid; grid-template-columns: 24rem minmax(0, 1fr); gap: 1.5rem 2rem; align-items: start }

@media (max-width: 52rem) {
  .workbench { grid-template-columns: minmax(0, 1fr) }
}
