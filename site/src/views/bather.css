.dry { --skin: #ecc0a0; --water: #bfe6f7; --mood: #6a5a48 }
.freezing { --skin: #a3c8ee; --water: #7fc4ff; --mood: #14549c }
.chilly { --skin: #d5c8d6; --water: #a4d8ff; --mood: #2a6891 }
.content { --skin: #f6c29c; --water: #d2f0fb; --mood: #2b6a45 }
.sweating { --skin: #f89f84; --water: #ffe6d2; --mood: #a54a12 }
.scalded { --skin: #f2604f; --water: #ffc9ae; --mood: #b3170f }

.bather { stroke: var(--ink); stroke-width: 3; stroke-linecap: round; stroke-linejoin: round; pointer-events: none }

.skin { fill: var(--skin); transition: fill 300ms }
.line, .eyes, .arm, .arm-outline { fill: none }
.eyes { stroke-width: 4 }
:is(.dry, .chilly, .freezing) .eyes { stroke-width: 9 }
.arm { stroke: var(--skin); stroke-width: 20; transition: stroke 300ms }
.arm-outline { stroke-width: 26 }
.cheeks { stroke: #e8505055; stroke-width: 17 }
.mouth { fill: #6e1f24; stroke-width: 2.5 }
.freezing .figure:not(.jumping) .mouth { fill: white }
.moustache { fill: #70523a; stroke-width: 2 }
.shower-cap { fill: #f7d654; transition: translate 120ms }
.spots { stroke: #e2566a; stroke-width: 9 }
.foam { fill: #fffdf6; stroke-width: 2 }
.wood { fill: #b9803f; stroke-width: 2 }
.duck { fill: #ffd43b; stroke-width: 2.5 }
.beak { fill: #f27a24; stroke-width: 2 }

.figure { transition: translate 120ms ease-out }
.jumping { translate: 0 -16px }
:is(.freezing, .scalded) .jumping .shower-cap { translate: 0 -16px }
.content .figure { animation: sway 2s ease-in-out infinite alternate }
:is(.chilly, .sweating) .figure { animation: shiver 160ms linear infinite alternate }
:is(.freezing, .scalded) .figure { animation: shiver 60ms linear infinite alternate }

@keyframes sway { from { rotate: -2.5deg } to { rotate: 2.5deg } }
@keyframes shiver { from { rotate: -0.7deg } to { rotate: 0.7deg } }

.spray { fill: none; stroke: var(--water); stroke-dasharray: 12 16; opacity: 0.85 }
.spray path { animation: fall 0.22s linear infinite }
.spray path:nth-child(even) { animation-duration: 0.17s }
@keyframes fall { to { stroke-dashoffset: -28 } }

.steam circle { fill: white; stroke: none; opacity: 0.15; animation: rise 1.8s ease-out infinite }
.steam circle:nth-child(even) { animation-delay: -0.9s }
@keyframes rise { from { opacity: 0 } 30% { opacity: 0.3 } to { translate: 0 -70px; opacity: 0 } }

.outcry { animation: pop 140ms ease-out; pointer-events: none }
.outcry path { fill: white; stroke: var(--ink); stroke-width: 3; stroke-linejoin: round }
.outcry text { fill: var(--ink); font: italic 700 26px var(--font-heading); text-anchor: middle }
@keyframes pop { from { scale: 0.4 } }

/* This sits on the side of the bath, and stays readable when the picture is small. */
.thermometer {
  position: absolute;
  top: 83.5%;
  left: 47.3%;
  translate: -50% -50%;
  color: var(--mood);
  font: italic max(11px, 2.2cqw) var(--font-heading);
  white-space: nowrap;
}

.thermometer strong { font-style: normal; font-variant-numeric: tabular-nums }
