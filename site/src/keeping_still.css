.footing { position: absolute; left: 0; width: 1px; height: 100dvh; pointer-events: none }
