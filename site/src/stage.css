/* A swipe here throws the ball, so this mustn't fill the window, or there'd be no way to scroll. */
.stage {
  position: relative;
  justify-self: center;
  width: min(100%, (100svh - 3rem) * 1100 / 730);
  container-type: inline-size;
  overflow: clip;
  border-radius: 14px;
  box-shadow: 0 0 0 1px var(--edge);
  user-select: none;
}

.yard { position: absolute; inset: 0; width: 100%; cursor: crosshair; touch-action: none; will-change: transform }

.next {
  position: absolute;
  top: 1.2cqw;
  right: 1.2cqw;
  box-shadow: 0 4px 18px #0008;
  font-weight: 700;
  animation: arrive 0.5s ease-out;
}

@keyframes arrive { from { opacity: 0 } }
