.ring { display: block; width: 100%; max-width: 26rem; margin-inline: auto }
.floor { fill: #ffffff0a; stroke: #ffffff38; stroke-width: 2; stroke-dasharray: 1 8; stroke-linecap: round }
.name { fill: var(--foreground); font-size: 16px; font-weight: 600; text-anchor: middle }
.tick circle { fill: var(--gold) }
.tick path { fill: none; stroke: var(--deep); stroke-width: 2.5; stroke-linecap: round; stroke-linejoin: round }
.absent { opacity: 0.3 }
.away { fill: var(--gold); font-size: 16px; font-style: italic; text-anchor: middle }
