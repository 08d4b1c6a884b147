.under-way { display: flex; align-items: center; justify-content: space-between; gap: 1rem; padding: .75rem 1rem; border-radius: var(--radius); background: var(--success-soft) }
.under-way p { margin: 0 }
.under-way .button { background: var(--success); color: var(--background) }

.agenda { display: grid; grid-template: "picker listen" auto "past listen" 1fr / minmax(0, 1fr) 25rem; align-items: start; gap: 2rem }
.picker { grid-area: picker; display: grid; gap: .75rem }
.past { grid-area: past }
.listen-for { grid-area: listen; display: grid; gap: 1rem }

.candidates { display: grid; grid-template-columns: repeat(auto-fill, minmax(10.25rem, 1fr)); gap: .5rem }
.candidate { display: flex; align-items: center; gap: .5rem; padding: .6rem; border: 1.5px solid var(--border); border-radius: var(--radius); background: var(--card); cursor: pointer }
.candidate > span { display: grid; gap: .15rem; min-width: 0; overflow-wrap: anywhere }
.candidate small { font-size: .8rem }
.candidate input { margin: 0 }
.candidate:has(:checked) { border-color: var(--primary); background: var(--selected) }
.candidate:has(:disabled) { opacity: .6; cursor: default }
.begin { position: sticky; bottom: 4.5rem; height: 3rem; margin-inline: 0; font-size: 1.05rem }
.begin:disabled { position: static }

.listen-for section { display: grid; gap: .75rem; padding: 1.1rem; border-radius: 1.25rem; background: var(--secondary) }
#second-listener { background: var(--warning-soft) }
.prospect { display: flex; align-items: center; gap: .75rem; overflow-wrap: anywhere; --creature-size: 3.75rem }
.prospect h3 { margin: 0 }

@media (max-width: 60rem) {
  .agenda { grid-template: "picker" "listen" "past" / minmax(0, 1fr) }
}
