.panel > h2 { font-size: 1.25rem; outline: none }
