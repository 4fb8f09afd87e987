h2 { margin: 0; font-size: 1.1rem; outline: none }
