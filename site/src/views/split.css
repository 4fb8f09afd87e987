.split-sum {
  display: flex;
  flex-wrap: wrap;
  gap: 0.5rem 2.25rem;
  margin: 0;

  & > div { position: relative; display: flex; flex-direction: column-reverse; justify-content: end }
  & dd { margin: 0; font-size: 1.75rem; line-height: 1.15; font-weight: 700; color: var(--use-text) }
  & dt { font-size: 0.8rem; font-weight: 400; color: var(--muted-foreground); white-space: nowrap }

  & > div + div::before {
    content: "+";
    position: absolute;
    top: 0.2rem;
    left: -1.6rem;
    font-size: 1.15rem;
    color: var(--muted-foreground);
  }

  & > .driven::before { content: "=" }

  @media (width < 30rem) {
    column-gap: 1.1rem;
    justify-content: space-between;

    & dd { font-size: min(1.35rem, 4.9vw) }
    & dt { font-size: 0.75rem }
    & > div + div::before { top: 0; left: -0.9rem; font-size: 1rem }
  }
}

.miles-badges { display: inline-flex; flex-wrap: wrap; gap: 0.3rem }

.miles-badge {
  padding: 0.1rem 0.55rem;
  border-radius: 1rem;
  font-size: 0.8rem;
  font-weight: 600;
  white-space: nowrap;
  color: var(--use-text);
  background: color-mix(in srgb, var(--use) 15%, transparent);
}
