.lanes { display: grid; gap: .75rem; padding: 0; list-style: none; --creature-size: 3.25rem }
.lanes:empty { display: none }
.lanes.crowded { --creature-size: 2rem }
.lane { display: grid; grid-template: "place name meadow score" / auto 11rem 1fr 6.5rem; align-items: center; gap: .5rem 1rem; min-height: 6.25rem; margin: 0; padding: .9rem 1.25rem; border-radius: 1.25rem; background: var(--team-soft); color: var(--team-ink) }

.place { grid-area: place; display: grid; place-items: center; width: 2.25rem; height: 2.25rem; border-radius: 50%; background: var(--card); font-weight: 700 }
.place.leader { background: #ffd23f; color: #4a3200; box-shadow: 0 0 0 4px #ffd23f55 }
.name { grid-area: name; min-width: 0; overflow-wrap: anywhere }
.name h2 { margin: 0; color: inherit; font-size: 1.4rem }
.name .badge { background: var(--card); color: inherit }
.score { grid-area: score; display: grid; justify-items: end; white-space: nowrap }
.score strong { font: 800 3rem/1 var(--font-heading) }

.meadow { grid-area: meadow; display: flex; flex-wrap: wrap; gap: .3rem }
.point { position: relative }
.point.recent::after { content: ""; position: absolute; inset: -2% -4% auto auto; width: 32%; aspect-ratio: 1; background: var(--team-ink); clip-path: polygon(50% 0, 62% 38%, 100% 50%, 62% 62%, 50% 100%, 38% 62%, 0 50%, 38% 38%) }

.steps { display: grid; grid-template-columns: repeat(auto-fit, minmax(min(17rem, 100%), 1fr)); gap: 1.5rem; padding: 0; list-style: none; --creature-size: 5rem }
.steps li { display: flex; align-items: center; gap: 1rem; margin: 0 }
.steps p { margin: .2rem 0 0; color: var(--muted-foreground); font-size: .9em }

@media (prefers-reduced-motion: no-preference) {
  .point { animation: land .6s cubic-bezier(.3, 1.6, .5, 1) }
}
@keyframes land { from { opacity: 0; transform: translateY(-1.5rem) scale(.4) } }

@media (max-width: 44rem) {
  .lanes { --creature-size: 2.1rem }
  .lane { grid-template: "place name score" "meadow meadow meadow" / auto 1fr auto }
  .score strong { font-size: 2.25rem }
}
