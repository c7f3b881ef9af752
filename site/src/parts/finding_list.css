ul { display: grid; gap: .35rem; margin: 0; padding: 0; list-style: none }
li { display: flex; gap: .5rem; margin: 0 }
li :global(svg) { flex: none; margin-top: .2em; color: var(--warning); stroke-width: 3 }
.yes :global(svg) { color: var(--success) }
.no :global(svg) { color: var(--destructive) }
