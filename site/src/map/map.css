.map { overflow: hidden; border: 1px solid var(--border); border-radius: 0.9rem; background: var(--panel) }

/* On a phone the names don't shrink as much as the map does, so they need a margin. */
.land { overflow: hidden; background: light-dark(#edf2e2, #1b221d); print-color-adjust: exact }
@media (width < 40rem) { .land { padding-block: 0.6rem } }

.county {
  position: relative;
  container-type: inline-size;

  & > svg { display: block; width: 100%; overflow: visible }
}

.lane { fill: none; stroke: var(--use) }
.not-taken { fill: none; stroke: var(--muted-foreground); stroke-width: 3.5; stroke-dasharray: 0 9; stroke-linecap: round }
.arrow { fill: none; stroke: var(--panel); stroke-width: 1.8; stroke-linecap: round; stroke-linejoin: round }

.marker {
  --disc: clamp(1.6rem, 4.8cqw, 2.7rem);
  position: absolute;
  width: auto;
  min-height: 0;
  padding: 0;
  overflow: visible;
  border-radius: 50%;
  translate: -50% -50%;

  &.role-none { --use: light-dark(#d2d3c2, #4b524c); --use-text: var(--muted-foreground) }
  &:not(.role-none) .disc { border-width: clamp(2px, 0.35cqw, 3px) }
  &:hover .disc, &.asked-about .disc { box-shadow: 0 0 0 0.4rem color-mix(in srgb, var(--primary) 35%, transparent) }
}

.name, .stop-number { position: absolute; border-radius: 1rem; font-size: clamp(0.6rem, 1.45cqw, 0.82rem); white-space: nowrap }

.name {
  top: calc(100% + 2px);
  left: 50%;
  padding: 0 0.45em;
  background: color-mix(in srgb, var(--panel) 88%, transparent);
  font-weight: 700;
  line-height: 1.4;
  translate: -50%;
}

.near-top .name { top: auto; bottom: calc(100% + 2px) }
.role-none .name { font-weight: 400; color: var(--muted-foreground) }

.stop-number {
  top: 0.1em;
  left: 80%;
  min-width: 1.45em;
  padding: 0 0.4em;
  background: var(--foreground);
  color: var(--panel);
  font-weight: 700;
  line-height: 1.45;
  text-align: center;
}

footer {
  display: flex;
  flex-wrap: wrap;
  align-items: center;
  justify-content: space-between;
  gap: 0.5rem 1rem;
  padding: 0.55rem 1rem;
}

@media print { footer { display: none } }
