@import "stet/look";

@palette { color: #e8b44c }

:root {
  --font-heading: "Iowan Old Style", "Palatino Linotype", Palatino, Georgia, serif;
  --font-size: 14px;
  --radius: 8px;
  --ink: #2a1d16;
  --cream: #f6eed9;
  --gold: #f3c24f;
}

/* The page is always dark, and has the green of the bathroom's tiles. */
body {
  --background: #12211f;
  --card: #1b302d;
  --popover: #24403c;
  --border: #31504b;
  --input: #5c837c;
  --muted: #142624;
  --secondary: #2c4a45;
  --accent: #375a54;
  --muted-foreground: #a9c2bc;
  min-height: 100dvh;
  background: var(--background);
}

/* Each tap has a color of its own, wherever it appears. The hot ones are warm. */
.tap-basin { --tap: #ffb13d }
.tap-bath { --tap: #ff7a5c }
.tap-hot_shower { --tap: #ff86b3 }
.tap-cold_shower { --tap: #5cc8ff }
.tap-bucket { --tap: #4fdcb0 }
.tap-cistern { --tap: #ac9cff }

h1, h2 { color: var(--cream) }

.page {
  display: grid;
  grid-template-columns: minmax(0, 1fr) 290px;
  gap: 8px 14px;

  /* On a low screen the page narrows, so that the picture, the taps and the roll still show together. */
  max-width: clamp(1130px, 197dvh - 446px, 1700px);
  margin: 0 auto;
  padding: 8px 16px 10px;
}

.page > header { grid-column: 1 / -1; display: flex; align-items: center; gap: 0 20px }
.page > header > p { flex: 1; color: var(--muted-foreground); line-height: 1.2 }
.hush { margin-inline-start: auto }
.page h1 { font-size: 1.9rem; font-style: italic; font-weight: 600 }

.page :is(h1, h2, p) { margin: 0 }

.instrument, .panels { display: flex; flex-direction: column; gap: 8px; min-width: 0 }
.instrument { gap: 6px }

.panel {
  display: grid;
  align-content: start;
  gap: 8px;
  padding: 10px 14px 12px;
  border: 1px solid var(--border);
  border-radius: 12px;
  background: var(--card);
}

.panel h2 { font: italic 600 1.3rem var(--font-heading) }
.hint { color: var(--muted-foreground); font-size: 0.86rem; line-height: 1.35 }

.tips { margin: 0; padding: 2px 8px 0 28px }
.tips li { margin: 0 0 3px }

/* A setting is its name, its control and perhaps its value, in one row. */
.setting { display: grid; grid-template-columns: 58px minmax(0, 1fr) 54px; align-items: center; gap: 6px; font-weight: 500 }
.setting > * { grid-column: auto }
.setting > span { text-align: right; font-variant-numeric: tabular-nums; white-space: nowrap }
.setting > .segmented { grid-column: span 2 }
.setting > .segmented > * { flex: 1; min-width: 0; padding-inline: 0 }

/* Stet's notice that a save has failed is at the bottom too, and would cover the toasts. */
:root:has([role="alert"]:not(:empty)) .toasts { --toasts-inset: auto 1rem 5.5rem auto }

@media (hover: none) {
  .for-keyboard { display: none }
}

@media (max-width: 1150px) {
  .page { grid-template-columns: minmax(0, 1fr) }
  .instrument { display: contents }
  .tips { grid-column: 1 / -1 }
  .panels { display: grid; grid-template-columns: repeat(auto-fit, minmax(270px, 1fr)) }
  .page > header { flex-wrap: wrap }
  .page > header > p { order: 1; flex-basis: 100% }
}

@media (max-width: 500px) {
  .page { padding-inline: 8px }
  .page > header { column-gap: 0 }
  .page h1 { font-size: min(1.6rem, 5.8vw) }
}

@media (prefers-reduced-motion: reduce) {
  .scene * { animation: none !important }
}
