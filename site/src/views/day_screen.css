.day-screen {
  display: grid;
  grid-template-columns: 23rem minmax(0, 1fr);
  align-items: start;
  gap: 1.75rem;
}

.telling, .results { display: grid; grid-template-columns: minmax(0, 1fr); gap: 1rem }

.columns { --gap: 1rem; --column-width: 20rem; align-items: stretch }

@media (width < 60rem) {
  .day-screen { grid-template-columns: minmax(0, 1fr); gap: 1rem }
}
