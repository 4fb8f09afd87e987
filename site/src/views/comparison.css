.strip { display: grid; grid-template-columns: 7.5rem 1fr; align-items: end; gap: 0.2rem 0.5rem; margin: 0 }

figcaption {
  display: grid;
  margin: 0;
  line-height: 1.25;

  & span { font-size: 0.85rem; color: var(--muted-foreground) }
  & strong { font-size: 1.1rem; color: var(--foreground) }
}

.track { --disc: 1.7rem; position: relative; height: 3.4rem; margin-inline: 0.85rem }

.run {
  position: absolute;
  bottom: 0;
  container-type: inline-size;
  height: 1.35rem;
  background: var(--use);
  box-shadow: inset -1px 0 var(--panel);
  font-size: 0.8rem;
  font-weight: 700;
  line-height: 1.35rem;
  text-align: center;
  color: light-dark(white, #151816);
  print-color-adjust: exact;

  &.use-commuting { color: #2b1c00 }
}

/* A number that doesn't fit is left out, and the journeys below still give it. */
@container (width < 0.9rem) { .run span { visibility: hidden } }

.disc { position: absolute; top: 0; translate: -50% }
.disc::after { content: ""; position: absolute; top: 100%; height: 0.5rem; border-left: 2px solid var(--use) }

@media (width < 40rem) {
  .strip { grid-template-columns: 1fr }
  figcaption { display: flex; align-items: baseline; justify-content: space-between }
}

.passed { grid-column: -2; margin-inline: 0.85rem }
