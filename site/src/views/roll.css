.roll { --paper: #f6eed9; display: flex; flex: 1; min-height: 104px; max-height: 150px; padding-block: 3px }
.recording { --paper: #fbd9cf }

.legend {
  display: grid;
  align-content: space-between;
  padding: 2px 8px 4px 16px;
  background: var(--paper);
  color: #6a5a48;
  font: italic 0.85rem var(--font-heading);

  /* The loose end is torn. */
  clip-path: polygon(6px 0, 101% 0, 101% 100%, 3px 100%, 10px 84%, 1px 69%, 9px 52%, 2px 36%, 10px 17%);
}

svg { flex: 1; width: 0; height: 0; min-height: 100%; background: var(--paper); fill: none }
path { vector-effect: non-scaling-stroke }

.beat { stroke: #2a1d1612 }
.bar { stroke: #2a1d1660; stroke-dasharray: 3 3 }
.knocks { stroke: var(--ink); stroke-width: clamp(3px, 0.5vw, 7px) }
.yelps { stroke: #c4281c; stroke-width: 3; stroke-linecap: round }
.sung { stroke: color-mix(in oklab, var(--tap) 82%, black); stroke-width: 4 }
.playhead { stroke: #b07a10; stroke-width: 2 }

.tube {
  width: 38px;
  margin-block: -3px;
  border-radius: 50% / 7px;
  background:
    radial-gradient(7px 2.5px at 50% 6px, #6b4a26 90%, transparent),
    radial-gradient(19px 6px at 50% 6px, #fffdf6 92%, transparent),
    linear-gradient(to right, #c9bc9b, #fffaea 45%, #b8aa88);
}
