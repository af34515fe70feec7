.reactions { display: flex; flex-wrap: wrap; gap: .3rem 1.25rem; color: var(--alarm) }
.reactions:empty { display: none }
.reaction { display: flex; gap: .4rem; align-items: center; font-weight: 600 }
.reaction > :global(svg) { flex: none }
