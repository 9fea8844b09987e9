.songbook { width: 48rem; max-width: calc(100vw - 1.5rem) }
.tunes { display: grid; grid-template-columns: repeat(auto-fill, minmax(min(13rem, 45%), 1fr)); gap: 0.5rem }

.tune {
  display: grid;
  grid-template-columns: 1fr auto;
  align-content: space-between;
  align-items: end;
  gap: 0.4rem;
  padding: 0.7rem 0.8rem;
  border: 1px solid var(--edge);
  border-radius: var(--radius);
  background: var(--night);
  text-align: start;
}

.tune:hover { background: var(--muted) }
.tune[aria-current="true"] { border-color: var(--lamp) }
strong { grid-column: 1 / -1; font: 600 1rem / 1.2 var(--font-heading) }
.contour { display: flex; align-items: end; gap: 4px; height: 36px }
.contour i { width: 5px; height: calc(var(--length) * 0.03px); border-radius: 3px 3px 0 0; background: hsl(var(--hue) 85% 70%) }

footer { display: flex; flex-flow: row wrap; align-items: center; justify-content: space-between; gap: 0.5rem }
footer p { margin: 0; color: var(--dim) }
