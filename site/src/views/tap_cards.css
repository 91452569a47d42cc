.cards { display: grid; grid-template-columns: repeat(6, minmax(0, 1fr)); gap: 8px }

.tap-card {
  --primary: var(--tap);
  display: grid;
  grid-template: "name name" "dial reading" "slider slider" "snap keys" / minmax(0, 1fr) 61px;
  align-items: center;
  gap: 4px;
  padding: 6px 6px 8px;
  border: 1px solid var(--border);
  border-top: 3px solid var(--tap);
  border-radius: var(--radius);
  background: var(--card);
  transition: background-color 120ms;
}

.singing { border-color: var(--tap); background: color-mix(in oklab, var(--tap) 16%, var(--card)) }

h2 { grid-area: name; font-size: 1rem; white-space: nowrap }
.slider { grid-area: slider; width: 100%; min-width: 0 }

/* Two fingers on Snap are drumming, and not pinching to zoom. */
button { grid-area: snap; padding-inline: 0; touch-action: pan-x pan-y }

.keys { grid-area: keys; display: flex; justify-content: end; gap: 2px }
kbd { width: 19px; border-color: #ffffff38; padding: 0; text-align: center }

.reading { grid-area: reading; display: grid; text-align: right; white-space: nowrap }
.state { color: var(--muted-foreground); font-weight: 400; line-height: 22px }
.singing .state { color: var(--tap); font-size: 1.45rem; font-weight: 700 }
.rate { color: var(--muted-foreground); font-size: 0.8rem; font-variant-numeric: tabular-nums }

.dial { grid-area: dial; width: 100%; max-width: 72px; fill: var(--ink) }
.face { fill: var(--cream); stroke: #b08a3e; stroke-width: 3; stroke-linejoin: round }
.range { fill: none; stroke: #eaa916; stroke-width: 13 }
.marks { fill: none; stroke: var(--ink); stroke-width: 3; stroke-dasharray: 0.1 0.9 }
.needle { transition: rotate 140ms ease-out }

@media (max-width: 920px) {
  .cards { grid-template-columns: repeat(3, minmax(0, 1fr)) }
}

@media (hover: none), (max-width: 500px) {
  .keys { display: none }
  button { grid-column: 1 / -1 }
}

@media (max-width: 500px) {
  .cards { gap: 6px }
  .tap-card { column-gap: 2px; grid-template-columns: minmax(0, 1fr) 56px }
  .state { font-size: 0.85rem }
  .rate { font-size: 0.7rem }
}

@media (max-width: 359px) {
  .cards { grid-template-columns: repeat(2, minmax(0, 1fr)) }
}
