.pieces, .tools { display: grid; grid-template-columns: 1fr 1fr; gap: 6px }
.pieces button { padding-inline: 4px; border: 1px solid #f3c24f88; color: var(--gold) }

/* A long list scrolls, and part of a row shows that there's more. The padding is for focus rings. */
.kept { display: grid; grid-template-columns: 1fr 1fr; gap: 6px; max-height: 114px; margin: -3px; padding: 3px; overflow-y: auto }
.kept button { min-height: 26px; padding-block: 0 }
.kept-tune { display: grid; grid-template-columns: 1fr 28px; gap: 2px }
.kept-tune button { padding-inline: 0 }
.kept .remove { color: var(--muted-foreground) }

.panel button[aria-pressed="true"] { background: var(--gold); color: var(--ink) }
