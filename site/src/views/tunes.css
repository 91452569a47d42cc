.pieces, .tools { display: grid; grid-template-columns: 1fr 1fr; gap: 6px }
.pieces button { padding-inline: 4px; border: 1px solid #f3c24f88; color: var(--gold) }

.kept { display: grid; grid-template-columns: repeat(3, 1fr); gap: 6px }
.kept button { min-height: 26px; padding-block: 0 }

.panel button[aria-pressed="true"] { background: var(--gold); color: var(--ink) }
