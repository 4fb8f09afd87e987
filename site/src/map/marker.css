.marker {
  --disc: clamp(1.6rem, 4.8cqw, 2.7rem);
  position: absolute;
  width: auto;
  min-height: 0;
  padding: 0;
  overflow: visible;
  border-radius: 50%;
  translate: -50% -50%;

  &.role-none { --use: light-dark(#d2d3c2, #4b524c); --use-text: var(--muted-foreground) }
  &:not(.role-none) .disc { border-width: clamp(2px, 0.35cqw, 3px) }
  &:hover .disc, &.asked-about .disc { box-shadow: 0 0 0 0.4rem color-mix(in srgb, var(--primary) 35%, transparent) }
}

.name, .stop-number { position: absolute; border-radius: 1rem; font-size: clamp(0.6rem, 1.45cqw, 0.82rem); white-space: nowrap }

.name {
  top: calc(100% + 2px);
  left: 50%;
  padding: 0 0.45em;
  background: color-mix(in srgb, var(--panel) 88%, transparent);
  font-weight: 700;
  line-height: 1.4;
  translate: -50%;
}

.near-top .name { top: auto; bottom: calc(100% + 2px) }
.role-none .name { font-weight: 400; color: var(--muted-foreground) }

.stop-number {
  top: 0.1em;
  left: 80%;
  min-width: 1.45em;
  padding: 0 0.4em;
  background: var(--foreground);
  color: var(--panel);
  font-weight: 700;
  line-height: 1.45;
  text-align: center;
}
