path { stroke-linecap: round; stroke-linejoin: round }
.railing { --enamel: hsl(var(--hue) 85% 70%) }
.shadow { stroke: #3a2558; stroke-width: 4; opacity: 0.13 }
.curb { stroke: #4a3f52; stroke-width: 9 }
.bars { stroke: var(--iron); stroke-width: 3.8 }
.sheen { stroke: #817b9f; stroke-width: 0.8; translate: -0.8px -0.6px }
.spearheads { fill: var(--enamel); stroke: var(--iron); stroke-width: 1.5 }
.plaque circle { fill: var(--enamel); stroke: var(--iron); stroke-width: 2.5 }
.plaque text { fill: var(--iron); font-size: 16px; font-weight: 700; text-anchor: middle }

@media (width < 40rem) {
  .plaque { scale: 1.6 }
}
