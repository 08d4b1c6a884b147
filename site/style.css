@import "stet/look";

/* The build works out the page's colors from this one. Styles for one screen are beside its file. */
@palette { color: #c2410c; gray: warm }

:root {
  --radius: 12px;
  --font-size: 15px;
  --font-heading: ui-rounded, "Arial Rounded MT Bold", var(--font-sans);
}

main.flow > section { padding-top: 0; border-top: 0 }
main.flow h2 { font-size: 1.25rem }
.empty { padding: 1.5rem; border: 1.5px dashed var(--border); border-radius: var(--radius) }

/* A team's class sets its color, a wash of it for backgrounds, and an ink that reads on the wash. */
.team-tomato { --team: #ef5b3f }
.team-saffron { --team: #f0a818 }
.team-olive { --team: #6fae3b }
.team-sea { --team: #22a3cf }
.team-plum { --team: #9468dc }
.team-rose { --team: #ec6aa6 }
[class*="team-"] {
  --team-soft: color-mix(in oklab, var(--team) 15%, var(--background));
  --team-ink: color-mix(in oklab, var(--team) 50%, var(--foreground));
}
.team-chip { padding: .1em .6em; border-radius: 1em; background: var(--team-soft); color: var(--team-ink); font-size: .9em; font-weight: 600; white-space: nowrap }

.tiles { display: grid; grid-template-columns: repeat(auto-fill, minmax(min(16rem, 100%), 1fr)); gap: 1rem; padding: 0; list-style: none }
.tiles:empty { display: none }

/* A row's dialog would otherwise take its cell's alignment. */
td dialog { text-align: start; white-space: normal }

/* Toasts go over the top bar, away from the names and buttons that a tutor is about to tap. */
.toasts { --toasts-inset: -.4rem .5rem auto auto }

.doorway { max-width: 28rem; margin-inline: auto; padding: 8vh 1rem 2rem; --gap: 1.5rem }
.doorway > :is(hgroup, h1, a) { text-align: center }
.parade { display: flex; --creature-size: 20% }

.sign-in { width: 100%; max-width: 24rem; margin-inline: auto }
.signed-out { visibility: hidden }
.sign-in-again { width: 26rem; border: 0; background: none; box-shadow: none }
.sign-in-again[open] { display: grid; gap: 1rem }
.sign-in-again > .row { order: -1 }
.sign-in-again::backdrop { background: var(--background) }
