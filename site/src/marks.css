.shade { fill: #2a1f4a; opacity: 0.35 }
.rubber { fill: #dd3327; stroke: #6e1216; stroke-width: 2 }
.gleam { fill: #ffd3c2; opacity: 0.85 }

.arrow { fill: none; stroke: #a51d1d; stroke-linecap: round; stroke-linejoin: round }
.arrow ellipse { stroke: #fff; stroke-width: 2.5; opacity: 0.7 }
.shaft { stroke-width: 4 }
.head { fill: #a51d1d; stroke-width: 2 }

polyline { fill: none; stroke-linecap: round; stroke-linejoin: round }
.trail { stroke: #a51d1d; stroke-width: 4; stroke-dasharray: 0 9; opacity: 0.8 }

/* It's wider than the trail and the chalk, so that it still shows where they lie on it. */
.best-path { stroke: #1d62d8; stroke-width: 10; opacity: 0.3 }

.spot circle { fill: hsl(var(--hue) 85% 80%); stroke: #a51d1d; stroke-width: 2 }
.spot text { fill: var(--iron); font-size: 12px; font-weight: 700; text-anchor: middle }

.chalk { stroke: #fff; stroke-width: 3.5; stroke-linecap: round }
.chalk polyline { stroke-dasharray: 16 7 9 7 }
.phantom .rubber { fill: #f4f7ff; stroke: #6c6a9c }
.replayed .rubber { fill: #2f7df0; stroke: #fff; stroke-width: 3 }
.replayed .gleam { fill: #dcebff }

@media (width < 40rem) {
  .ball > *, .spot > * { scale: 1.4 }
  .shaft, .chalk { stroke-width: 6 }
  .trail { stroke-width: 7; stroke-dasharray: 0 14 }
  .best-path { stroke-width: 17 }
}
