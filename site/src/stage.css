.stage {
  position: relative;
  container-type: inline-size;
  overflow: clip;
  border-radius: 14px;
  box-shadow: 0 0 0 1px var(--edge), 0 20px 60px #0007;
  user-select: none;
}

.yard { position: absolute; inset: 0; width: 100%; cursor: crosshair; touch-action: none; will-change: transform }
