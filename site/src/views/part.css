.part { --row: 14px; flex: 1; display: grid; grid-template-columns: auto minmax(0, 1fr); min-width: 0; background: var(--paper); color: var(--ink) }

.row-names { display: grid; grid-auto-rows: var(--row); padding-inline: 6px; color: #6a5a48; font-size: 11px; line-height: var(--row); text-align: right }

.stave { height: calc(10 * var(--row)); overflow: clip; user-select: none }
.whole-lap { position: relative; height: 100% }
svg { display: block; width: 100%; height: 100%; fill: none; cursor: crosshair; touch-action: pan-y pinch-zoom }
.locked svg { cursor: not-allowed }
path { vector-effect: non-scaling-stroke }

.lane { fill: #2a1d160f }
.line { stroke: #2a1d160f }
.beat { stroke: #2a1d162a }
.bar { stroke: #2a1d1680 }
.other { stroke: color-mix(in oklab, var(--tap) 82%, black); stroke-width: 3; opacity: 0.4 }
.playhead { stroke: #b07a10; stroke-width: 2 }

.number, .mark, .cursor { position: absolute; pointer-events: none }
.number { top: 0; padding-left: 2px; color: #6a5a48; font-size: 10px; line-height: var(--row) }

.mark { container-type: inline-size; display: flex; align-items: center; height: var(--row); border-radius: 3px; font-size: 10px; font-weight: 700; line-height: 1 }
.run { background: var(--tap); box-shadow: inset 0 0 0 1px #2a1d16a0 }
.bent { background: color-mix(in oklab, var(--tap) 45%, white); box-shadow: none; outline: 1px dashed var(--ink); outline-offset: -1px }
.unsung { background: color-mix(in oklab, var(--tap) 45%, var(--paper)); box-shadow: inset 0 0 0 1px #2a1d1650; font-weight: 400; font-style: italic }
.silenced .mark { --tap: #c4bca9; opacity: 0.6 }
.knock { background: var(--ink); scale: 0.7 0.9 }

/* The cursor shows only while it's in use. */
.cursor { visibility: hidden; border-radius: 3px; outline: 2px solid var(--ink); background: #2a1d1626 }
.dragging ~ .cursor, .stave:focus-visible .cursor { visibility: visible }
@media (hover: hover) { .part:not(.locked) .stave:hover .cursor { visibility: visible } }

.readout { grid-column: 2; display: flex; justify-content: space-between; gap: 0 12px; padding-right: 6px; font-size: 11px; line-height: 16px }
.readout [role="status"] { font-weight: 600; white-space: nowrap }
.advice { color: #6a5a48 }
.stave:focus-visible { outline: 2px solid #b07a10; outline-offset: 0 }
.stave:focus-visible + .readout .for-pointer, .stave:not(:focus-visible) + .readout .for-keys { display: none }

/* A word that doesn't fit is left to the row's name, and to screen readers. */
.word { padding-left: 1px; white-space: nowrap }
.knock .word { font-size: 0 }
@container (max-width: 19px) { .word { font-size: 0 } }
@container (max-width: 46px) { .unsung .word { font-size: 0 } }

.zoom { display: none; grid-column: 1 / -1; grid-template-columns: repeat(5, 1fr); gap: 4px; padding: 4px 6px 6px }
.zoom.in-use { display: grid }
.zoom button { min-height: 36px; padding-inline: 0; background: #2a1d161a; color: var(--ink) }
.zoom button[aria-pressed="true"] { background: var(--ink); color: var(--cream) }

@media (max-width: 700px), (pointer: coarse) {
  .part { --row: 24px }
  .zoom { display: grid }
  .readout { grid-column: 1 / -1; flex-wrap: wrap; min-height: 20px; padding: 2px 6px }
  .row-names { padding-inline: 3px }
}

/* The advice has a line of its own, so that nothing moves as its words change. */
@media (max-width: 700px) {
  .advice { flex-basis: 100% }
}
