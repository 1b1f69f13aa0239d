.robe { fill: var(--voice) }
.paper { fill: #fbf6e9 }
.face { fill: color-mix(in oklab, var(--voice) 30%, #fff8ea) }
.line { fill: none; stroke: var(--deep); stroke-width: 1.5; stroke-linecap: round }
.mouth { fill: var(--deep) }
