.scene {
  position: relative;
  container-type: inline-size;
  overflow: hidden;
  border-radius: 12px;
  background: #2b4a45 url(/bathroom.svg) center / 100% 100%;
  box-shadow: 0 0 0 1px var(--border), 0 10px 30px #0006;
}

/* The moving parts get a layer of their own, so that the scenery isn't painted again each frame. */
svg { display: block; width: 100%; touch-action: none; user-select: none; will-change: transform }
