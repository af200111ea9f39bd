svg { overflow: visible; width: 100%; max-width: 26rem }
polyline { fill: none; stroke-linecap: round; stroke-linejoin: round }
.air { stroke: var(--heat); stroke-width: 2 }
.walls { stroke: var(--wall); stroke-width: 1.5; stroke-dasharray: 4 4 }
.grid { stroke: var(--rule) }
circle { fill: var(--foreground); stroke: var(--panel); stroke-width: 1.5 }
text { fill: var(--muted-foreground); font-size: 10px; text-anchor: middle }
.degrees { text-anchor: end }
.seen { fill: var(--foreground); font-size: 11px; font-weight: 700; stroke: var(--panel); stroke-width: 3; paint-order: stroke }
