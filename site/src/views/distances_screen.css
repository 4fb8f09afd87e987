header p { margin: 0 }
.place { display: flex; align-items: center; gap: 0.5rem }
.place :global(svg) { color: var(--primary-text) }
