.chips { display: flex; flex-wrap: wrap; gap: .3rem; --creature-size: 1.6rem }
.chip { display: inline-flex; align-items: center; gap: .35rem; min-height: 1.9rem; padding: .1rem .6rem; border-radius: 1rem; background: var(--secondary); color: inherit; font-size: .87rem; text-decoration: none; white-space: normal }
.chip:hover { background: var(--accent) }
.chip.nearly { background: var(--warning-soft); color: var(--warning); box-shadow: inset 0 0 0 1px var(--warning-mark) }
.chip.back { background: var(--destructive-soft); color: var(--destructive) }
.chip.aside { border: 1px dashed var(--input); color: var(--muted-foreground) }
.chip.aside:not(:hover) { background: none }

.mistake { display: grid; grid-template-columns: auto 1fr; align-content: start; align-items: center; gap: .75rem; margin: 0; padding: 1rem; --creature-size: 4rem }
.card.mistake h2 { font-size: 1.05rem }
.mistake .chips { grid-column: 1 / -1 }
.for-later { align-items: center; padding-top: .75rem; border-top: 1px solid var(--border) }
