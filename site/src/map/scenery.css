.downs { fill: light-dark(#e0ebd3, #202b22) }
.town { fill: light-dark(#e9e4d6, #2a2b27) }
.wood { fill: light-dark(#bcd6b0, #2e4434) }
.lake { fill: light-dark(#c3dfec, #1f3a49) }
.river { fill: none; stroke: light-dark(#c3dfec, #1f3a49); stroke-width: 9 }
.verge { fill: none; stroke: light-dark(#d2d3c2, #141715); stroke-width: 8 }
.road { fill: none; stroke: light-dark(white, #414742); stroke-width: 5.5 }
