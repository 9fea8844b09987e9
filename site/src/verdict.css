.verdict { grid-template: auto auto minmax(0, auto) / minmax(0, 1fr) auto; align-content: center; gap: 0.25rem 0.5rem; min-height: 11rem }

/* Replay sits under the score, but outside the summary, which a screen reader reads out. */
.summary { grid-area: 1 / 1 / 3 / 3; display: grid; grid-template: subgrid / subgrid; align-items: center }
.summary > div { grid-row: 1 / 3 }
.summary > p { grid-area: 1 / 1 / 3 / 3; text-align: center }
.replay { grid-area: 2 / 2 }
.summary > p, .tally { margin: 0; color: var(--dim) }
.percent { justify-self: end; color: var(--lamp); font: 600 2.2rem / 1 var(--font-heading) }

.line-up { grid-column: 1 / -1; display: flex; align-items: start; gap: 0.3rem; margin-top: 0.25rem; overflow-y: auto }
.legend, li { display: grid; grid-template-rows: 1.9rem 1.9rem auto; place-items: center; padding-block: 0.2rem }
.legend { justify-items: start; color: var(--dim); font-size: 0.7rem }

ol {
  display: grid;
  grid-template-columns: repeat(auto-fit, minmax(2.3rem, 1fr));
  gap: 2px;
  flex: 1;
  margin: 0;
  padding: 0;
  list-style: none;
}

li { margin: 0; border-radius: 8px; background: color-mix(in srgb, var(--tone) 13%, transparent) }
li small { color: var(--tone); font-size: 0.65rem; letter-spacing: -0.02em }
.right { --tone: #7fe3a5 }
.wrong { --tone: #ff9090 }
.missing { --tone: var(--dim) }
.extra { --tone: var(--lamp) }
.disc.gap { border: 1.5px dashed #6b6590; background: none; color: var(--dim) }
