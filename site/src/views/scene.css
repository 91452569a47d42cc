.scene {
  position: relative;
  container-type: inline-size;
  overflow: hidden;
  border-radius: 12px;
  background: #2b4a45 url(/bathroom.svg) center / 100% 100%;
  box-shadow: 0 0 0 1px var(--border), 0 10px 30px #0006;
}

/* The moving parts get a layer of their own, so that the scenery isn't painted again each frame. */
svg { display: block; width: 100%; user-select: none; will-change: transform }

/* On a phone that's held upright, the picture stays in view while the controls scroll under it. */
@media (max-width: 600px) and (orientation: portrait) {
  .scene { position: sticky; top: 0; z-index: 1 }
  :global(html) { scroll-padding-top: 54vw }
}
