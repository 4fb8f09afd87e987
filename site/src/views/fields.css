input { min-width: 0; width: 100% }
.input span { white-space: nowrap; color: var(--muted-foreground) }
label { align-content: start }
.distance { display: grid; grid-template-columns: minmax(0, 1fr); align-content: start; gap: 0.3rem }
.distance small:not(.danger) { color: var(--muted-foreground) }
.entry { display: flex; gap: 0.5rem }
.entry .input { flex: 0 1 9rem; min-width: 0 }
.caption { font-weight: 500 }
