.pipe { --metal: #9fb0b8; fill: none; stroke-linejoin: round; cursor: pointer }
.hot { --metal: #d2824a }

.halo { stroke: transparent; stroke-width: 32; transition: stroke 120ms }
.pipe:hover .halo { stroke: #ffffff30 }
.pipe.chosen .halo { stroke: #fff7d655 }

.outline { stroke: var(--ink); stroke-width: 14 }
.metal { stroke: var(--metal); stroke-width: 9 }

.water { stroke: #1d78c1; stroke-dasharray: 5 13; stroke-linecap: round; animation: run 0.5s linear infinite }
.hot .water { stroke: #ffe3c2 }

@keyframes run { to { stroke-dashoffset: -18 } }

.cushion { stroke-dasharray: 0 20 60 20 }
.hem { stroke: var(--ink); stroke-width: calc(var(--thickness) + 4px) }
.cloth { stroke-width: var(--thickness) }
.sock { --thickness: 16px; stroke: url(#sock) }
.towel { --thickness: 25px; stroke: url(#towel) }

.loose { stroke-linecap: round; pointer-events: none }
.shake-edge { stroke: var(--ink); stroke-width: 8 }
.shake { stroke: var(--cream); stroke-width: 4.5 }

.fitting { stroke: var(--ink); stroke-width: 2.5; stroke-linejoin: round; pointer-events: none }
.brass { fill: #cfa246 }
.bolt { fill: #8d6a25; stroke-width: 1.5 }
.cork { fill: #d9b183 }
