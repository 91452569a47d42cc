.pipe { --metal: #9fb0b8; fill: none; stroke-linejoin: round }
.hot { --metal: #d2824a }

.outline { stroke: var(--ink); stroke-width: 14 }
.metal { stroke: var(--metal); stroke-width: 9 }

.water { stroke: #1d78c1; stroke-dasharray: 5 13; stroke-linecap: round; animation: run 0.5s linear infinite }
.hot .water { stroke: #ffe3c2 }

@keyframes run { to { stroke-dashoffset: -18 } }

.fitting { stroke: var(--ink); stroke-width: 2.5; stroke-linejoin: round; pointer-events: none }
.brass { fill: #cfa246 }
.bolt { fill: #8d6a25; stroke-width: 1.5 }
.cork { fill: #d9b183 }
