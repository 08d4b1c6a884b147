@import "stet/look";

/* The build works out the page's colors from this one. Styles for one screen are beside its file. */
@palette { color: #c2410c; gray: warm }

:root {
  --radius: 12px;
  --font-heading: ui-rounded, "Arial Rounded MT Bold", var(--font-sans);
}

/* A team's class sets its color, a wash of it for backgrounds, and an ink that reads on the wash. */
.team-tomato { --team: #ef5b3f }
.team-saffron { --team: #f0a818 }
.team-olive { --team: #6fae3b }
.team-sea { --team: #22a3cf }
.team-plum { --team: #9468dc }
.team-rose { --team: #ec6aa6 }
[class*="team-"] {
  --team-soft: color-mix(in oklab, var(--team) 15%, var(--background));
  --team-ink: color-mix(in oklab, var(--team) 50%, var(--foreground));
}

.sign-in { width: 100%; max-width: 24rem; margin-inline: auto }
.signed-out { visibility: hidden }
.sign-in-again { width: 26rem; border: 0; background: none; box-shadow: none }
.sign-in-again[open] { display: grid; gap: 1rem }
.sign-in-again > .row { order: -1 }
.sign-in-again::backdrop { background: var(--background) }
