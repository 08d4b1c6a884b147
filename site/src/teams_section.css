.team-tiles { display: grid; grid-template-columns: repeat(auto-fill, minmax(15rem, 1fr)); gap: .75rem; padding: 0; list-style: none }
.team-tiles li { display: flex; align-items: center; margin: 0; padding: .5rem .5rem .5rem 1rem; border-radius: var(--radius); background: var(--team-soft) }
.team-tiles strong { flex: 1; color: var(--team-ink); overflow-wrap: anywhere }

.swatches { display: grid; grid-template-columns: repeat(3, 1fr); gap: .5rem }
.swatches label { padding: .5rem .75rem; border-radius: var(--radius); background: var(--team-soft); color: var(--team-ink); text-transform: capitalize }
