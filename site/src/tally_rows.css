.tally { display: grid; grid-template: "art about taps taps" "art outlook outlook move" / auto 1fr auto 5.25rem; align-items: center; gap: .3rem .75rem; padding: .6rem .5rem; border-radius: var(--radius); transition: background .4s; --creature-size: 4.25rem }
.tally > :global(svg), .slip-row > :global(svg) { grid-area: art }
.tally.ready { background: var(--warning-soft) }
.tally.done { background: var(--success-soft) }
.about { grid-area: about; min-width: 0; overflow-wrap: anywhere }
.about h3 { margin: 0 }
.outlook { grid-area: outlook; display: flex; flex-wrap: wrap; align-items: center; gap: .25rem .6rem }

/* A hint is drawn over an unseen copy of the longest one, so that changing it moves no button. */
.outlook small { position: relative; flex: 1 1 9em; color: var(--muted-foreground); line-height: 1.2 }
.outlook small::before { content: attr(data-longest); visibility: hidden; font-weight: 600 }
.outlook small span { position: absolute; inset: 0; display: flex; align-items: center }
.ready .outlook small { color: var(--warning); font-weight: 600 }
.done .outlook small { color: var(--success); font-weight: 600 }

.taps { grid-area: taps; display: flex; align-items: center; gap: .4rem }
.tap { position: relative; min-width: 5rem; height: 2.9rem; font-weight: 600; touch-action: manipulation }
.tap.clean { background: var(--success); color: var(--background) }
.tap.slip { border: 1px solid color-mix(in oklab, var(--destructive) 35%, transparent); background: var(--card); color: var(--destructive) }
.tap:hover:enabled { filter: brightness(.94) }
.tap:active:enabled { scale: .95 }
.tap:disabled { border: 0; background: var(--secondary); color: var(--foreground); opacity: 1 }
.tap:disabled:not(:has(.count)) { opacity: .35 }
.count { position: absolute; inset: -.45rem -.3rem auto auto; min-width: 1.3rem; border-radius: 1rem; background: var(--foreground); color: var(--background); font-size: .75rem; line-height: 1.3rem }
.undo { display: grid; place-items: center; width: 2.25rem }

/* This keeps its size while it's empty, so that retiring or waking a habit moves no button. */
.move { grid-area: move; display: grid; justify-self: end; width: 5.25rem; min-height: 2.25rem }
.move :global(button) { height: auto; min-height: 0; padding: 0; border: 1px solid color-mix(in oklab, var(--input) 40%, transparent); font-size: .85rem; font-weight: 400; line-height: 1.15; white-space: normal }

.slip-row { display: grid; grid-template: "art about taps taps" "art outlook outlook move" / auto 1fr auto 5.25rem; align-items: center; gap: .3rem .75rem; padding-block: .3rem; --creature-size: 2.75rem }
.slip-row .tap { height: 2.25rem }

@media (max-width: 36rem) {
  .tally { grid-template: "art about about" "art outlook outlook" "taps taps move" / auto 1fr auto; --creature-size: 3.75rem }
  .tally .tap { flex: 1; min-width: 0; padding-inline: 0 }
  .tally .move { width: 3.25rem }
  .tally .outlook { margin-bottom: .25rem }
  .outlook { min-height: 2.25rem }
}
