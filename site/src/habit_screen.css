.back { display: inline-flex; align-items: center; gap: .4rem; text-decoration: none }
.habit { display: grid; grid-template-columns: 23rem minmax(0, 1fr); align-items: start; gap: 2.5rem }
.habit article { overflow-wrap: anywhere; --creature-size: 11rem }
.habit article > :global(svg) { margin-inline: auto }
.next { padding: .6rem .8rem; border-radius: var(--radius); background: var(--secondary) }

.chapters { margin-top: 1rem; padding: 0; list-style: none }
.chapters li { position: relative; margin: 0 0 0 .5rem; padding: 0 0 1.1rem 1.5rem; border-left: 2px solid var(--border); --dot: var(--input) }
.chapters li:last-child { border-color: transparent }
.chapters li.clean { --dot: var(--success-mark) }
.chapters li.slipped { --dot: var(--destructive) }
.chapters li::before { content: ""; position: absolute; top: 0; left: calc(-.55rem - 1px); width: 1.1rem; height: 1.1rem; border-radius: 50%; background: var(--dot) }
.chapters li.move::before { border: 2px solid var(--dot); background: var(--background) }
.chapters h3 { display: flex; align-items: center; gap: .6rem; height: 1.1rem; margin: 0 0 .25rem }
.entry { display: flex; align-items: center; gap: .5rem; min-height: 1.9rem; margin: 0 }
.entry button { color: var(--primary-text) }

@media (max-width: 48rem) {
  .habit { grid-template-columns: minmax(0, 1fr); gap: 1.5rem }
}
