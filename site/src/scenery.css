.scenery { display: block; width: 100% }
.moon { fill: #ffefc9 }
.roof { fill: #231e3b }
.cornice { stroke: #ffffff26; stroke-width: 4 }
.dentils { stroke-dasharray: 5 6 }
.pane { fill: #24223f; stroke: #1b1830; stroke-width: 3 }
.glazing { stroke: #15122a; stroke-width: 1.5 }
.mortar { fill: #9f8a82 }
.lantern { fill: #ffecb8; stroke: var(--iron); stroke-width: 2.5; stroke-linejoin: round }
.lamppost { fill: var(--iron); stroke: var(--iron); stroke-width: 4; stroke-linecap: round; stroke-linejoin: round }

.neighbor { fill: #4a2b35; opacity: 0 }
.pane, .neighbor { transition: fill 0.25s, opacity 0.25s; transition-delay: calc(var(--turn) * 50ms) }
.lit .pane { fill: #ffd37c }
.lit:nth-of-type(even) .neighbor { opacity: 1 }
