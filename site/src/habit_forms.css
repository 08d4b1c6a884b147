.new-habit:has(.choices) { width: 46rem; max-width: calc(100vw - 2rem) }
.choices { display: grid; grid-template-columns: repeat(auto-fill, minmax(7.5rem, 1fr)); gap: .25rem; margin-block: 1rem; --creature-size: 4.25rem }
.choices button { display: flex; flex-direction: column; align-items: center; justify-content: start; gap: .4rem; padding: .6rem .3rem; border-radius: var(--radius); font-size: .875rem; text-align: center }
.choices button:hover:enabled { background: var(--secondary) }
.choices button:disabled { opacity: .4; filter: grayscale(1) }
