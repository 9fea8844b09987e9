/* A swipe here throws the ball, so this mustn't fill the window, or there'd be no way to scroll. */
.stage {
  /* The tallest railing, as far back as it can stand, stops just short of this much of the top. */
  --above-railings: 13cqw;

  /* Skip and Next courtyard sit in the top corners, and are never tall enough to reach a railing. */
  --corner-inset: 1.2cqw;
  --corner-button-height: min(2.75rem, var(--above-railings) - var(--corner-inset));

  justify-self: center;
  width: min(100%, (100svh - 3rem) * 1100 / 730);
  container-type: inline-size;
  user-select: none;
}

.picture { position: relative; overflow: clip; border-radius: 14px; box-shadow: 0 0 0 1px var(--edge) }

/* Whatever doesn't fit above the railings pushes the picture down. */
.over-houses {
  display: grid;
  place-items: center;
  min-height: var(--above-railings);
  margin-bottom: calc(-1 * var(--above-railings));
}

.yard { position: absolute; inset: 0; width: 100%; cursor: crosshair; touch-action: pinch-zoom; will-change: transform }

.next {
  position: absolute;
  top: var(--corner-inset);
  right: var(--corner-inset);
  height: var(--corner-button-height);
  min-height: 0;
  padding-block: 0;
  box-shadow: 0 4px 18px #0008;
  font-weight: 700;
  animation: arrive 0.5s ease-out;
}

.replaying {
  position: absolute;
  top: var(--corner-inset);
  left: var(--corner-inset);
  display: flex;
  align-items: center;
  gap: 0.4rem;
  margin: 0;
  padding: 0.2rem 0.7rem;
  border-radius: 1rem;
  background: var(--memory);
  color: var(--iron);
  font-weight: 700;
  pointer-events: none;
}

@keyframes arrive { from { opacity: 0 } }
