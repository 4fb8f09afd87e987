.question {
  gap: 0.55rem;
  border: 2px solid var(--primary);
  box-shadow: 0 0.4rem 1.2rem rgb(0 0 0 / 8%);

  & > small { font-weight: 700; letter-spacing: 0.06em; text-transform: uppercase; color: var(--primary-text) }
  & h2 { margin: -0.35rem 0 0.2rem; font-size: 1.25rem; outline: none; scroll-margin: 3rem 0 18rem }
}

.choice {
  flex-direction: column;
  align-items: start;
  gap: 0.1rem;
  height: auto;
  padding: 0.6rem 0.8rem;
  text-align: start;
  white-space: normal;

  & small { font-weight: 400; color: var(--muted-foreground) }
}

.reminder { padding-inline-start: 0.7rem; border-inline-start: 3px solid var(--primary) }
.finish { flex: 1 }
