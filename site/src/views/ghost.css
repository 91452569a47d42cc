.buttons { display: grid; grid-template-columns: 4fr 3fr; gap: 6px }
.story { min-height: 2.7em }

.lamp { width: 11px; height: 11px; border-radius: 50%; background: #ff5a4d }
.live { background: #b3261e; color: white }
.live .lamp { background: white; animation: blink 0.5s infinite alternate }
@keyframes blink { to { opacity: 0.2 } }

.apparition { pointer-events: none; transition: translate 220ms ease-out }
.hover { animation: bob 0.9s ease-in-out infinite alternate }
.sheet { fill: #f2fffcd0; stroke: #d5fff5; stroke-width: 3; stroke-linejoin: round }
.holes { stroke: var(--ink); stroke-width: 7; stroke-linecap: round }
@keyframes bob { to { translate: 0 -7px } }
