/* Skip lies over the houses, across from where Next courtyard may appear as it goes. If that corner is
   scrolled or zoomed out of view, it slides within this lane to stay in view, at its usual size. */
.lane {
  --skip-width: 5.5rem;
  --skip-height: min(2.75rem, var(--above-railings) - 1.2cqw);
  position: absolute;
  inset: 1.2cqw;
  pointer-events: none;
}

.place {
  position: sticky;
  top: calc(var(--view-top) + 1.2cqw / var(--zoom));
  left: calc(var(--view-left) + 0.25rem / var(--zoom));
  display: grid;
  width: calc(var(--skip-width) / var(--zoom));
  height: calc(var(--skip-height) / var(--zoom));
  pointer-events: auto;
}

.skip {
  width: var(--skip-width);
  height: var(--skip-height);
  min-height: 0;
  padding: 0;
  background: var(--cream);
  box-shadow: 0 4px 18px #0008;
  color: var(--iron);
  font-weight: 700;
  scale: calc(1 / var(--zoom));
  transform-origin: top left;
}
