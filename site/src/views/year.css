.gauge { display: grid; grid-template-columns: 1fr auto; gap: 0.35rem; color: var(--muted-foreground) }

.bar {
  position: relative;
  display: flex;
  grid-column: 1 / -1;
  height: 0.9rem;
  margin-top: 0.3rem;
  border-radius: 0.25rem;
  background: var(--border);
  print-color-adjust: exact;
}

.within { border-radius: 0.25rem 0 0 0.25rem; background: var(--use) }
.beyond { min-width: 5px; background: color-mix(in srgb, var(--use) 55%, var(--panel)) }
.threshold { position: absolute; inset-block: -0.3rem; border-left: 2px solid var(--foreground); translate: -1px }
