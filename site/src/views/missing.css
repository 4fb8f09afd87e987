.missing { gap: 1rem; border: 2px dashed light-dark(#e89a10, #f0b03f) }
h2 { outline: none }
