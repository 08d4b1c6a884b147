.wall { max-width: none }

/* The teams share the screen's height, and all that's in a lane is sized by the lane. With too many
   teams to read, it scrolls. A phone keeps the usual board. */
@media (min-width: 44.01rem) {
  .wall { display: flex; flex-direction: column; gap: 1.5vh; width: 100%; min-height: 100dvh; padding: 2vh 2vw }
  .wall > :global(*) { margin-block: 0 }
  .wall :global(hgroup) { display: flex; flex: 1; flex-wrap: wrap; align-items: baseline; justify-content: space-between; gap: 0 2vw }
  .wall :global(h1) { font-size: min(6vh, 4vw) }
  .wall :global(hgroup p) { max-width: none; margin: 0; font-size: min(4vh, 2.6vw) }

  .wall :global(.lanes) { flex: 1; grid-auto-rows: minmax(2.5rem, 1fr); gap: 1vh }
  .wall :global(.lane) { container-type: size; grid-template: "place name meadow score" 100% / auto 28% minmax(0, 1fr) 19%; gap: 0 1.5vw; min-height: 0; padding: .6vh 1.5vw }
  .wall :global(.place) { width: 1.7em; height: 1.7em; font-size: min(42cqh, 3cqw) }
  .wall :global(.name h2) { font-size: min(52cqh, 3.7cqw); line-height: 1.05 }
  .wall :global(.name.long h2) { font-size: min(36cqh, 2.6cqw) }
  .wall :global(.score) { display: flex; flex-direction: row-reverse; align-items: center; gap: 1vw }
  .wall :global(.score strong) { font-size: min(95cqh, 8cqw) }
  .wall :global(.lane small) { font-size: min(28cqh, 1.5vw); line-height: 1.1; text-align: end; white-space: normal }

  /* The leader's points are as large as will fit in one, two, three, five or eight rows. */
  .wall :global(.meadow) { container-type: size; align-content: center; gap: 0; height: 100% }
  .wall :global(.point) {
    --creature-size: max(
      min(100cqh, 100cqw / (var(--top-score) + 1)),
      min(80cqh / 2, 100cqw / (var(--top-score) / 2 + 1)),
      min(100cqh / 3, 100cqw / (var(--top-score) / 3 + 1)),
      min(100cqh / 5, 100cqw / (var(--top-score) / 5 + 1)),
      min(100cqh / 8, 100cqw / (var(--top-score) / 8 + 1))
    );
  }
}
