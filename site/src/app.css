/* The courtyard is as large as it can be while all of it fits in the window. */
main {
  --spare-height: 6rem;
  display: grid;
  grid-template-columns: minmax(0, max(30rem, (100dvh - var(--spare-height)) * 1100 / 730)) 21.5rem;
  grid-template-rows: auto auto 1fr;
  gap: 0.75rem 1.25rem;
  place-content: center;
  align-items: start;
  min-height: 100dvh;
  padding: 0.75rem 1.25rem;
}

header { grid-column: 1 / -1; display: flex; align-items: center; gap: 0.25rem }
h1 { margin-inline-end: auto; font-size: clamp(1.1rem, 4.6vw, 1.8rem) }
aside { grid-area: 2 / 2 / 4; display: grid; grid-template-rows: auto auto 1fr; gap: 0.75rem; min-height: min(100%, 46rem) }

/* A browser that kept these still as they grew would do it by moving the courtyard and Throw. */
main :global(.verdict), main :global(.notebook), main :global(.footing) { overflow-anchor: none }

/* Here the notebook fits under the courtyard too. No row grows with what's in it, so nothing moves. */
@media (width >= 52rem) and (height >= 44rem) {
  main { --spare-height: 14.5rem; grid-template-rows: auto auto minmax(0, 24rem); height: 100dvh }
  aside { height: min(100%, 52rem); contain: size }
  main > :global(.notebook) { height: 100% }
  main > :global(.footing) { display: none }
}

@media (width < 52rem) {
  main { grid-template: none / minmax(0, 1fr); align-content: start; padding: 0.5rem; gap: 0.5rem }

  /* In one column, the tune goes above the courtyard. */
  aside { display: contents }
  header, aside :global(.phrase) { order: -1 }
}
