path { stroke-linecap: round; stroke-linejoin: round }
.railing { --enamel: hsl(var(--hue) 85% 70%) }
.shadow { stroke: #3a2558; stroke-width: 4; opacity: 0.13 }
.bars { stroke: var(--iron); stroke-width: 3 }
.sheen { stroke: #817b9f; stroke-width: 0.8; translate: -0.8px -0.6px }
.spearheads { fill: var(--enamel); stroke: var(--iron); stroke-width: 1.5 }
.plaque circle { fill: var(--enamel); stroke: var(--iron); stroke-width: 2.5 }
.plaque text { fill: var(--iron); font-size: 16px; font-weight: 700; text-anchor: middle }

/* Only the foot is solid, so it's the boldest part. Any wider, and it would touch a line that misses. */
.curb { stroke: var(--iron); stroke-width: 17 }
.curb-top { stroke: var(--enamel); stroke-width: 12; translate: 0 -0.8px }

/* This is drawn in a mask, where its gray lets a third of a line show. */
.silhouette { fill: #555; stroke: #555; stroke-width: 16; stroke-linejoin: round }

/* A harder hit looks brighter too: it flashes whiter, shakes further and ripples wider. */
.ringing { animation: shake 0.06s 6 alternate }
.ringing .bars { animation: flash 0.9s ease-in }
.ripple { fill: hsl(var(--hue) 100% 80% / 0.5); stroke: #fff; opacity: 0; animation: ripple 0.8s ease-out }
.quaver { fill: var(--enamel); stroke: var(--iron); stroke-width: 1; scale: 1.6; opacity: 0; animation: rise 1s ease-out }

@keyframes shake { to { translate: calc(0.04px * var(--force)) } }
@keyframes flash { from { stroke: hsl(var(--hue) 95% calc(50% + 0.38% * var(--force))) } }
@keyframes ripple { from { opacity: 1 } to { scale: calc(2.5 + 0.04 * var(--force)) } }
@keyframes rise { 0%, 60% { opacity: 1 } to { translate: 10px -85px } }

@media (prefers-reduced-motion: reduce) {
  .ringing, .ripple, .quaver { animation: none }
}

@media (width < 40rem) {
  .plaque { scale: 1.6 }
}
