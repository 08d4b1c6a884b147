.creature { display: block; flex: none; width: var(--creature-size, 5rem); height: auto; overflow: visible; --shade: color-mix(in oklab, var(--skin) 72%, #2b1d3a) }

.serestar { --skin: #a583f2; --trim: #fb8fc0 }
.porpara { --skin: #ff9a44; --trim: #35b8b0 }
.elola { --skin: #3fcab4; --trim: #ffd45e }
.guston { --skin: #ff8294; --trim: #e5365b }
.friolin { --skin: #92d6f7; --trim: #f2604f }
.yoyo { --skin: #ffd23f; --trim: #f5842c }
.erre { --skin: #9ad65e; --trim: #f7a95b }
.sabeco { --skin: #7f9cf5; --trim: #dfe7ff }
.sina { --skin: #ff7d5c; --trim: #5cbf6a }
.fuiba { --skin: #2fb3d9; --trim: #ffe3a3 }
.ojala { --skin: #d2b3fa; --trim: #ffc83d }
.falsete { --skin: #e8a062; --trim: #9a7fb5 }
.bicho { --skin: #56cf8c; --trim: #f472b6 }
.sleeper { --skin: var(--team) }

.skin { fill: var(--skin) }
.shade { fill: var(--shade) }
.trim { fill: var(--trim) }
.white { fill: #fff }
.ink { fill: #2b1d3a }
.blush { fill: #ff5d7d; opacity: .45 }
.shadow { fill: var(--foreground); opacity: .09 }
.cushion { fill: color-mix(in oklab, var(--skin) 35%, var(--background)) }
.line, .limb, .snore { fill: none; stroke-linecap: round; stroke-linejoin: round }
.line { stroke: #2b1d3a; stroke-width: 2.6 }
.snore { stroke: var(--muted-foreground); stroke-width: 2.4 }
.limb { stroke: var(--shade); stroke-width: 5 }
.limb.thin { stroke-width: 3 }

.body { transform-origin: 60px 108px; transition: transform .5s }
.retired .body { transform: scale(.92, .86) rotate(-5deg) }

@media (prefers-reduced-motion: no-preference) {
  .creature:not(.retired):hover .body { animation: wiggle .5s }
}
@keyframes wiggle { 25% { rotate: -6deg } 75% { rotate: 6deg } }
