.day-buttons { display: inline-flex; gap: 0.25rem }
.day-buttons button { margin-inline: 0 }
.site-warning { display: block }
.sample-mark { margin-inline: 0.2rem 0 }
select { width: auto }
.totals { display: flex; flex-wrap: wrap; align-items: center; justify-content: space-between; gap: 1.25rem 2.5rem }
.threshold { display: grid; flex: 0 1 26rem; gap: 0.6rem }

@media (width < 40rem) { .totals > *, .totals > :global(:is(p, dl)) { flex: 1 1 100% } }
