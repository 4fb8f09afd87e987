.day-screen {
  display: grid;
  grid-template-columns: 23rem minmax(0, 1fr);
  align-items: start;
  gap: 1rem 1.75rem;
}

.side, .part { display: grid; grid-template-columns: minmax(0, 1fr); gap: 1rem }

@media (width < 60rem) {
  .day-screen { grid-template-columns: minmax(0, 1fr) }
  .side { display: contents }
  .asking { order: 1 }
  .answer { order: 2 }
  .route { order: 3 }
  .reasons { order: 4 }
  .money { order: 5 }
}
