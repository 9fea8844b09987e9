footer { display: flex; flex-wrap: wrap; gap: 0.25rem }
footer button { flex: auto }

hgroup {
  display: grid;
  grid-template-columns: auto auto;
  justify-content: center;
  align-items: baseline;
  gap: 0;
  margin-bottom: 0.2rem;
  text-align: center;
  container-type: inline-size;
}

/* A title leaves room for a score that's yet to come, so that a landing doesn't move what's below. */
h2 { justify-self: center; max-width: calc(100cqw - 4.5rem) }
.eyebrow, h2:last-child { grid-column: 1 / -1 }
hgroup :global(.best) { margin-inline-start: 0.6rem; line-height: 1 }

/* This keeps its line when it's empty, so that the courtyard doesn't move under a finger. */
.price-of-help { min-height: 1lh; margin: -0.25rem 0 -0.4rem; color: var(--dim); font-size: 0.75rem; text-align: center }

/* The bars stand on one rail, each at its true length. */
.notes { display: flex; align-items: end; justify-content: center; height: 4.2rem; border-bottom: 3px solid #57517c }

.note {
  display: grid;
  place-items: center;
  flex: 0 1 3.2rem;
  height: calc(var(--length) * 0.0035rem);
  min-height: 0;
  padding: 0;
  border-radius: 0;
  background: linear-gradient(90deg, #9891bd, #57517c) center / 7px 100% no-repeat;
}

.disc { transition: scale 0.12s, box-shadow 0.12s }
.note:hover .disc { scale: 1.12 }
.sounding .disc { scale: 1.3; box-shadow: 0 0 1rem 0.2rem hsl(var(--hue) 90% 65% / 0.7) }
