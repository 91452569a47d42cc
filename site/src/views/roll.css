.roll { display: grid; grid-template-columns: minmax(0, 1fr); gap: 2px }

.toolbar { display: flex; flex-wrap: wrap; align-items: center; gap: 4px 6px }
.choices { flex: 1; min-width: 0; gap: 0; margin: 0; border: 0 }
.choices :global([role="tab"]) { min-height: 26px; padding: 0 6px; font-size: 0.9rem }
.toolbar > button { min-height: 26px; padding: 0 7px }
.toolbar > button[aria-pressed="true"] { background: var(--gold); color: var(--ink) }
.segmented { min-height: 0; padding: 2px }
.segmented button { min-height: 22px; padding: 0 7px }

/* A tap's dot is filled in if it has a part. */
.part-name::before { content: ""; display: inline-block; width: 8px; height: 8px; margin-right: 4px; border: 1px solid var(--tap); border-radius: 50% }
.known::before { background: var(--tap) }
.silenced { --tap: #8a9693; text-decoration: line-through }

/* Its height is its own, however long the panels beside it are. */
.paper { --paper: #f6eed9; display: flex; min-height: 162px; margin: 0; padding: 3px 0 }
.recording { --paper: #fbd9cf }

.legend {
  display: grid;
  align-content: space-between;
  padding: 2px 8px 4px 16px;
  background: var(--paper);
  color: #6a5a48;
  font: italic 0.85rem var(--font-heading);

  /* The loose end is torn. */
  clip-path: polygon(6px 0, 101% 0, 101% 100%, 3px 100%, 10px 84%, 1px 69%, 9px 52%, 2px 36%, 10px 17%);
}

svg { flex: 1; width: 0; height: 0; min-height: 100%; background: var(--paper); fill: none }
path { vector-effect: non-scaling-stroke }

.beat { stroke: #2a1d1612 }
.bar { stroke: #2a1d1660; stroke-dasharray: 3 3 }
.knocks { stroke: var(--ink); stroke-width: clamp(3px, 0.5vw, 7px) }
.yelps { stroke: #c4281c; stroke-width: 3; stroke-linecap: round }
.sung { stroke: color-mix(in oklab, var(--tap) 82%, black); stroke-width: 4 }
.playhead { stroke: #b07a10; stroke-width: 2 }

.tube {
  width: 26px;
  margin-block: -3px;
  border-radius: 50% / 7px;
  background:
    radial-gradient(5px 2.5px at 50% 6px, #6b4a26 90%, transparent),
    radial-gradient(13px 6px at 50% 6px, #fffdf6 92%, transparent),
    linear-gradient(to right, #c9bc9b, #fffaea 45%, #b8aa88);
}

@media (max-width: 800px) {
  .choices { flex-basis: 100%; flex-wrap: wrap; box-shadow: none }
  .choices :global([role="tab"]) { flex: 1 0 84px; min-height: 36px; padding: 0 2px }
  .toolbar { justify-content: end }
  .toolbar > button { min-width: 44px; min-height: 36px }
  .segmented { margin-inline-end: auto }
  .segmented button { min-height: 32px; padding: 0 10px }
  .paper { min-height: 104px }
  .tube { display: none }
}
