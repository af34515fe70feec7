.picker { display: grid; grid-template-columns: minmax(0, 1fr); gap: .35rem }
.picker :global(input) { min-width: 3rem; width: 3rem; flex: 1 }
