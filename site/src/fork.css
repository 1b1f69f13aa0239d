svg { width: 3.5rem }
path { fill: none; stroke: light-dark(#b07d1a, var(--gold)); stroke-width: 3.5; stroke-linecap: round }
path.spent { stroke: var(--border) }
.strike { overflow-wrap: anywhere }
.reading { margin-bottom: 0.6rem; padding: 0.6rem; border-radius: var(--radius); background: var(--gold); color: var(--deep); font: 600 1.4rem var(--font-heading); text-align: center }
.tracked { padding: 0.5rem 0.6rem; border: 2px dashed light-dark(#b07d1a, var(--gold)); border-radius: var(--radius); text-align: center }
.tracked strong { display: block; font: 600 1.4rem var(--font-heading) }
.caveat { margin-block: 0.4rem 0.6rem }
