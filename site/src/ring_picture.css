.ring { display: block; width: 100%; max-width: 28rem; margin-inline: auto }
.floor { fill: #ffffff0a; stroke: #ffffff38; stroke-width: 2; stroke-dasharray: 1 8; stroke-linecap: round }
.name { fill: var(--foreground); font-size: 14px; font-weight: 600; text-anchor: middle }
