/* Skip lies over the houses, across from where Next courtyard may appear as it goes. If the houses
   are scrolled away, it slides down this lane to stay in view. */
.lane { position: absolute; inset: 1.2cqw auto 1.2cqw 1.2cqw; pointer-events: none }

.place {
  position: sticky;
  top: 1.2cqw;
  display: grid;
  width: 5.5rem;
  height: min(2.75rem, var(--above-railings) - 1.2cqw);
  pointer-events: auto;
}

.skip {
  height: auto;
  min-height: 0;
  padding: 0;
  background: var(--cream);
  box-shadow: 0 4px 18px #0008;
  color: var(--iron);
  font-weight: 700;
}
