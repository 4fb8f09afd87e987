input { min-width: 0; width: 100% }
.input span { white-space: nowrap; color: var(--muted-foreground) }
label { align-content: start }
