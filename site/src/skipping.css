/* Skip lies over the houses, across from where Next courtyard may appear as it goes. If that corner is
   scrolled or zoomed out of view, it slides within this lane to stay in view, at its usual size. */
.lane {
  position: absolute;
  inset: var(--corner-inset);
  pointer-events: none;
}

.place {
  position: sticky;
  top: calc(var(--view-top) + var(--corner-inset) / var(--zoom));
  left: calc(var(--view-left) + 0.25rem / var(--zoom));
  display: grid;
  width: calc(var(--skip-width) / var(--zoom));
  height: calc(var(--corner-button-height) / var(--zoom));
  pointer-events: auto;
}

.skip {
  width: var(--skip-width);
  height: var(--corner-button-height);
  min-height: 0;
  padding: 0;
  background: var(--cream);
  box-shadow: 0 4px 18px #0008;
  color: var(--iron);
  font-weight: 700;
  scale: calc(1 / var(--zoom));
  transform-origin: top left;
}
