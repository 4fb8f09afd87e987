header { display: grid; gap: 0.5rem }
header > small { margin-bottom: -0.5rem; font-weight: 700; letter-spacing: 0.06em; text-transform: uppercase; color: var(--muted-foreground) }
h2 { margin: 0; font-size: 1.5rem; outline: none }
p { margin: 0 }
input { width: auto; background: var(--panel) }
