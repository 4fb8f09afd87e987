.stop-list { gap: 0.5rem; outline: none }
h2 { margin: 0; font-size: 1.1rem }

/* The sortable list's rows are restyled as one line of stops, with the handle at the right. */
.stops {
  gap: 0;

  & > :global(li) { flex-direction: row-reverse; gap: 0; padding: 0; border: 0; background: var(--panel) }
  & > :global(li > button) { align-self: end; margin: 0 -0.5rem 0.7rem 0 }
}

.stop-row { flex: 1; min-width: 0 }
.stop { display: flex; align-items: center; border-radius: 0.6rem }
.stop > .disc { margin-right: 0.7rem }
.drive, .stop { background: linear-gradient(var(--border) 0 0) calc(1.15rem - 2px) 0 / 4px 100% no-repeat }
.asked-about { outline: 2px solid var(--primary); outline-offset: 2px }

.about {
  display: grid;
  flex: 1;
  line-height: 1.25;

  & small { color: var(--muted-foreground) }
  & .role { font-weight: 600; color: var(--use-text) }
}

.drive {
  display: flex;
  align-items: center;
  gap: 0.8rem;
  min-height: 2rem;
  padding-left: 3rem;
  font-size: 0.8rem;
  color: var(--muted-foreground);

  & span { min-width: 3.6rem }
  & button { font-size: inherit; text-decoration: none }
}

.extra-miles { display: grid; gap: 0.3rem; margin-top: 0.4rem; padding-top: 0.8rem; border-top: 1px solid var(--border) }
