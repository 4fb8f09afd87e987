.tiles {
  display: grid;
  grid-template-columns: repeat(3, minmax(0, 1fr));
  gap: 0.4rem;

  & button {
    flex-direction: column;
    gap: 0.2rem;
    height: auto;
    padding: 0.55rem 0.1rem 0.45rem;
    font-size: 0.8rem;
    line-height: 1.2;
    white-space: normal;
  }

  & :global(svg) { width: 1.25rem; height: 1.25rem; color: var(--primary-text) }
}

.segmented button { flex: 1 }
