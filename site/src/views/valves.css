.valve { stroke: var(--ink); stroke-width: 2.5; stroke-linejoin: round; pointer-events: none }

/* A drag on a wheel doesn't scroll the page. Chromium ignores `touch-action` on what's inline. */
.handle { display: block; cursor: grab; pointer-events: auto; touch-action: none }
.handle:active { cursor: grabbing }

.reach { fill: transparent; stroke: none; transition: fill 150ms }
.handle:hover .reach { fill: #ffffff1c }
.singing .handle .reach { fill: color-mix(in srgb, var(--tap) 30%, transparent) }

.collar, .spout { fill: #cfa246 }
.wheel { transition: rotate 90ms ease-out }
.spokes { stroke-width: 6 }
.rim-outline { fill: none; stroke-width: 12 }
.rim { fill: none; stroke: var(--tap); stroke-width: 7 }
.knob, .cap { fill: var(--cream) }
text { fill: var(--ink); stroke: none; font: 700 13px var(--font-heading); text-anchor: middle }

.singing .handle { animation: judder 90ms linear infinite alternate }
@keyframes judder { from { translate: -0.8px 0.4px } to { translate: 0.8px -0.4px } }

.stream { stroke: #a9defa; opacity: 0.85 }
.glint { stroke: white; stroke-dasharray: 8 12; animation: pour 0.2s linear infinite }
@keyframes pour { to { stroke-dashoffset: -20 } }

.notes path { --drift: 52px; fill: var(--tap); stroke-width: 1.5; opacity: 0; animation: float 1.5s ease-out infinite }
.notes path:nth-child(2) { --drift: -52px; animation-delay: 0.5s }
.notes path:nth-child(3) { --drift: 72px; animation-delay: 1s }

@keyframes float {
  from { translate: calc(var(--drift) / 2) -6px; opacity: 1 }
  65% { opacity: 1 }
  to { translate: var(--drift) -86px; rotate: 14deg; scale: 1.3; opacity: 0 }
}
