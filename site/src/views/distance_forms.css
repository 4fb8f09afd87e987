.asked-for, form { display: grid; grid-template-columns: minmax(0, 1fr); gap: 0.7rem; max-width: 34rem; margin: 0 }
.pair { display: grid; grid-template-columns: repeat(2, minmax(0, 1fr)); align-items: start; gap: 0.7rem }
p { margin: 0 }
.asked-for { outline: none }
.other-route { display: grid; gap: 0.7rem; padding-inline-start: 0.8rem; border-inline-start: 3px solid var(--border) }
