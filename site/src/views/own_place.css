.panel > h2 { font-size: 1.25rem; outline: none }
h3 { margin: 0.5rem 0 -0.5rem; font-size: 1rem }
form { max-width: none; margin: 0 }
input { flex: 1 1 14rem; min-width: 0; max-width: 24rem }
