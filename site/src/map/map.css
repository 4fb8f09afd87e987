.map { overflow: hidden; border: 1px solid var(--border); border-radius: 0.9rem; background: var(--panel) }

/* On a phone the names don't shrink as much as the map does, so they need a margin. */
.land { overflow: hidden; background: light-dark(#edf2e2, #1b221d); print-color-adjust: exact }
@media (width < 40rem) { .land { padding-block: 0.6rem } }

.county {
  position: relative;
  container-type: inline-size;

  & > svg { display: block; width: 100%; overflow: visible }
}

.lane { fill: none; stroke: var(--use) }
.not-taken { fill: none; stroke: var(--muted-foreground); stroke-width: 3.5; stroke-dasharray: 0 9; stroke-linecap: round }
.arrow { fill: none; stroke: var(--panel); stroke-width: 1.8; stroke-linecap: round; stroke-linejoin: round }

.car { fill: var(--foreground); stroke: var(--panel); stroke-width: 1.5 }
.glass { fill: var(--panel) }

.hint { flex: 1 1 14rem }

footer {
  display: flex;
  flex-wrap: wrap;
  align-items: center;
  justify-content: space-between;
  gap: 0.5rem 1rem;
  padding: 0.55rem 1rem;
}

@media print { footer { display: none } }
