.bulge {
  stroke: #fff3b0;
  stroke-dasharray: 0.01 200;
  stroke-linecap: round;
  opacity: 0.9;
  pointer-events: none;
}

.flash { pointer-events: none }
.flash > * { opacity: 0; animation: burst 380ms ease-out }

circle { fill: none; stroke: #ffe27a; stroke-dasharray: 0.35 1.65 }

text {
  fill: #ffe27a;
  stroke: var(--ink);
  stroke-width: 6;
  stroke-linejoin: round;
  paint-order: stroke;
  font-family: var(--font-heading);
  font-style: italic;
  font-weight: 700;
  text-anchor: middle;
}

@keyframes burst {
  from { scale: 0.6; opacity: 1 }
  60% { opacity: 1 }
  to { scale: 1.15; opacity: 0 }
}
