.journeys {
  margin: 0;
  padding: 0;
  list-style: none;

  & li {
    display: flex;
    flex-wrap: wrap;
    align-items: baseline;
    justify-content: space-between;
    gap: 0.25rem 1rem;
    margin: 0;
  }

  & li + li { margin-top: 0.8rem; padding-top: 0.8rem; border-top: 1px solid var(--border) }
  & h3 { margin: 0; font-size: 1rem }
  & p { flex-basis: 100%; margin: 0; color: var(--muted-foreground) }
}

.sum {
  display: grid;
  grid-template-columns: 1fr;
  gap: 0.4rem;
  margin: 0;

  & div { display: flex; justify-content: space-between; gap: 1.5rem }
  & dt { color: inherit; font: inherit }
  & dd { margin: 0 }
  & div:last-child { padding-top: 0.5rem; border-top: 2px solid var(--foreground); font-weight: 700 }
}

@media print { button { display: none } }
