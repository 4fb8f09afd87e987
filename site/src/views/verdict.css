.verdict {
  display: flex;
  flex-wrap: wrap;
  align-items: center;
  justify-content: space-between;
  gap: 0.9rem 1.5rem;
}

.alert { flex: 1 1 100%; margin: 0 }

/* It's drawn as a road sign. */
.amount {
  display: grid;
  min-width: 11.5rem;
  margin: 0;
  padding: 0.7rem 1.1rem 0.6rem;
  border-radius: 0.7rem;
  outline: 2px solid white;
  outline-offset: -6px;
  background: var(--sign);
  color: white;
  print-color-adjust: exact;

  & span { font-size: 0.85rem }
  & strong { font-size: 2.2rem; line-height: 1.1; color: var(--sign-yellow) }
}

@media (width < 40rem) {
  .verdict > *, .verdict > :global(dl) { flex: 1 1 100% }
  .amount { text-align: center }
  .segmented button { flex: 1 }
}
