header { display: grid; gap: 0.7rem }
h2 { margin: 0; font-size: 1.5rem; outline: none }
p { flex-basis: 100%; margin: 0 }
input { width: auto; background: var(--panel) }
