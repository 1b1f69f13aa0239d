.roll-call { --gap: 0.5rem; flex: 1; padding: 1rem; overflow-wrap: anywhere }
text { fill: var(--muted-foreground); font-size: 17px; text-anchor: middle }
.tally { fill: var(--foreground); font: 600 36px var(--font-heading) }
button { width: 100% }
p { margin: 0 }
