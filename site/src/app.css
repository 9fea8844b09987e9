/* The courtyard is as large as it can be while all of it fits in the window. */
main {
  display: grid;
  grid-template-columns: minmax(0, max(30rem, (100dvh - 6rem) * 1100 / 730)) 21.5rem;
  gap: 0.75rem 1.25rem;
  place-content: center;
  align-items: start;
  min-height: 100dvh;
  padding: 0.75rem 1.25rem 1.25rem;
}

header { grid-column: 1 / -1; display: flex; align-items: center; gap: 0.25rem }
h1 { margin-inline-end: auto; font-size: clamp(1.1rem, 4.6vw, 1.8rem) }
aside { display: grid; grid-template-rows: auto auto 1fr; gap: 0.75rem; min-height: min(100%, 46rem) }

@media (width < 52rem) {
  main { grid-template-columns: minmax(0, 1fr); align-content: start; padding: 0.5rem; gap: 0.5rem }

  /* In one column, the tune goes above the courtyard. */
  aside { display: contents }
  header, aside :global(.phrase) { order: -1 }
}
