/* The chips are all one size, so that no score or order of the teams makes them fill another row. */
.scores { --gap: .4rem }
.scores > * { display: flex; justify-content: space-between; align-items: baseline; gap: .25em; width: min(100%, var(--name-length) * 1ch + 3.5em) }
.scores span span { overflow: hidden; text-overflow: ellipsis }
.scores b { font-size: 1.15em }

/* The names stay in view, just below the top bar. */
.room { --top-bar: 3.25rem; --columns: 8; --rows: var(--rows-of-eight); --roll-height: min(var(--rows) * 2.75rem + .5rem, 30dvh) }
.roll { position: sticky; top: var(--top-bar); z-index: 2; display: grid; grid-template-columns: repeat(var(--columns), minmax(0, 1fr)); grid-auto-rows: 2.5rem; gap: .25rem; height: var(--roll-height); padding-block: .375rem; overflow-y: auto; background: var(--background) }
.roll button { display: grid; place-items: center; padding: 0 .25rem; border-radius: var(--radius); background: var(--team-soft); color: var(--team-ink); font-size: .85rem; font-weight: 600; line-height: 1.15; text-align: center }
.roll span { max-height: 2.3em; overflow: hidden; overflow-wrap: anywhere }
.seat { scroll-margin-top: calc(var(--top-bar) + var(--roll-height)) }

.seats { display: grid; grid-template-columns: repeat(auto-fill, minmax(min(30rem, 100%), 1fr)); align-items: start; gap: 1rem }
.seat { display: grid; grid-template-columns: minmax(0, 1fr); gap: .25rem; min-width: 0; padding: .75rem }
.seat > header { position: relative; display: flex; flex-wrap: wrap; align-items: center; gap: .25rem .6rem; min-height: 2.5rem; padding-inline: .5rem 2.75rem }
.seat > header :global(.team-chip) { overflow: hidden; text-overflow: ellipsis }

/* This goes at the learner's first mark, so it has a corner to itself. */
.take-out { position: absolute; inset-inline-end: 0 }
.seat h2 a { color: inherit; text-decoration: none }
.seat > p { padding: .5rem }
.fold { margin: 0; padding: 0 .5rem; border: 0; border-top: 1px solid var(--border) }
.fold summary { margin: 0; padding-block: .6rem; color: var(--muted-foreground) }
.add { justify-self: start }
.latecomer { max-width: 20rem }

@media (max-width: 48rem) {
  .room { --columns: 4; --rows: var(--rows-of-four) }
}
