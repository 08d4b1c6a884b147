.scores { --gap: .4rem }
.scores b { margin-left: .25em; font-size: 1.15em }
.seats { display: grid; grid-template-columns: repeat(auto-fill, minmax(min(30rem, 100%), 1fr)); align-items: start; gap: 1rem }
.seat { display: grid; gap: .25rem; min-width: 0; padding: .75rem }
.seat > header { display: flex; flex-wrap: wrap; align-items: center; gap: .6rem; min-height: 2.5rem; padding-inline: .5rem }
.seat h2 a { color: inherit; text-decoration: none }
.seat > p { padding: .5rem }
.fold { margin: 0; padding: 0 .5rem; border: 0; border-top: 1px solid var(--border) }
.fold summary { margin: 0; padding-block: .6rem; color: var(--muted-foreground) }
.add { justify-self: start }
.latecomer { max-width: 20rem }
