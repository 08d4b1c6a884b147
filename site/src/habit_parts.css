.example { display: flex; flex-wrap: wrap; gap: 0 .6em; margin: 0; font-size: .9em; overflow-wrap: anywhere }
.example del, .example ins { background: none; padding: 0 }
.example del { color: var(--muted-foreground) }
.example ins { color: var(--success); font-weight: 600; text-decoration: none }

.progress { display: grid; grid-template-columns: auto 1fr; align-items: center; gap: .3rem .6rem }
.progress small { color: var(--muted-foreground) }
.pip-groups { display: flex; flex: none; gap: .6rem }
.pips { display: flex; gap: .2rem }
.pip { display: grid; place-items: center; width: 1.35rem; height: 1.35rem; border: 1.5px dashed var(--input); border-radius: 50%; color: var(--input); font-size: .75rem }
.pip.earned { border: 0; background: var(--success); color: var(--background) }

.tile { position: relative; display: flex; flex-direction: column; gap: .6rem; margin: 0; overflow-wrap: anywhere }
.tile .progress { margin-top: auto }
.tile > .badge { position: absolute; inset: .75rem .75rem auto auto }
.tile h3 a { color: inherit; text-decoration: none }
.tile h3 a::after { content: ""; position: absolute; inset: 0 }
.tile:has(a:hover) { border-color: var(--ring) }
.portrait { display: grid; place-items: center; padding-top: 1.25rem; --creature-size: 7.5rem }
