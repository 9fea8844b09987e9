.verdict { align-content: center; min-height: 11rem }
.summary { display: flex; align-items: center; justify-content: space-between; gap: 0.5rem }
.summary > p { flex: 1; text-align: center }
.summary > p, .tally { margin: 0; color: var(--dim) }
.percent { color: var(--lamp); font: 600 2.2rem / 1 var(--font-heading) }

.line-up { display: flex; align-items: start; gap: 0.3rem }
.legend, li { display: grid; grid-template-rows: 1.9rem 1.9rem auto; place-items: center; padding-block: 0.2rem }
.legend { justify-items: start; color: var(--dim); font-size: 0.7rem }

ol {
  display: grid;
  grid-template-columns: repeat(auto-fit, minmax(2.3rem, 1fr));
  gap: 2px;
  flex: 1;
  margin: 0;
  padding: 0;
  list-style: none;
}

li { margin: 0; border-radius: 8px; background: color-mix(in srgb, var(--tone) 13%, transparent) }
li small { color: var(--tone); font-size: 0.65rem; letter-spacing: -0.02em }
.right { --tone: #7fe3a5 }
.wrong { --tone: #ff9090 }
.missing { --tone: var(--dim) }
.extra { --tone: var(--lamp) }
.disc.gap { border: 1.5px dashed #6b6590; background: none; color: var(--dim) }
