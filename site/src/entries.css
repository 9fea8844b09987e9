.notebook { grid-template-rows: auto minmax(0, 1fr); gap: 0.3rem; padding: 0.5rem 0.6rem }
.eyebrow { padding-inline: 0.4rem; font-family: inherit; font-weight: 400 }
.purpose { align-self: center; margin: 0; padding: 0.4rem; color: var(--dim); text-align: center }

ol {
  display: grid;
  grid-template-columns: repeat(auto-fill, minmax(12rem, 1fr));
  grid-auto-rows: max-content;
  gap: 0.3rem;
  margin: 0;
  padding: 0;
  overflow-y: auto;
  list-style: none;
}

.entry { display: flex; margin: 0; border: 1px solid var(--edge); border-radius: var(--radius); background: var(--night) }
.entry:hover { background: var(--muted) }
.entry.chosen { border-color: var(--lamp); background: var(--accent); box-shadow: inset 0 0 0 1px var(--lamp) }

/* The list would clip a focus ring that lay outside its button. */
button { outline-offset: -2px }

.recall {
  display: grid;
  grid-template-columns: minmax(0, 1fr) auto;
  align-content: start;
  align-items: start;
  gap: 0.15rem 0.3rem;
  flex: 1;
  min-width: 0;
  height: auto;
  padding: 0.3rem 0.5rem;
  color: var(--dim);
  font-size: 0.8rem;
  font-weight: 400;
  line-height: 1.2;
  text-align: start;
  font-variant-numeric: tabular-nums;
}

b { color: var(--cream); font-weight: 600 }
.share { justify-self: end; color: var(--lamp) }
.best-mark { padding: 0.15rem 0.25rem; border-radius: 4px; background: var(--memory); color: var(--iron); font-size: 0.65rem; font-weight: 700 }
.played { display: flex; flex-wrap: wrap; align-items: center; gap: 2px; min-height: 1.1rem }
.played:last-child { grid-column: 1 / -1 }
.disc { width: 1.1rem; height: 1.1rem; font-size: 0.7rem }

.pin { display: grid; place-items: center; flex: none; width: 1.75rem; height: auto; min-height: 0; padding: 0; color: var(--dim) }
.pin :global(svg) { rotate: 45deg }
.pin[aria-pressed="true"] { color: var(--lamp) }
.pin[aria-pressed="true"] :global(svg) { rotate: none; fill: currentColor }

@media (pointer: coarse) {
  .pin { width: 2.75rem }
}
