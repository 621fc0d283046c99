.round-table { width: 100%; max-width: 15rem; margin-inline: auto }
.table { fill: var(--secondary) }
text { text-anchor: middle }
.figure { fill: var(--foreground); font: 600 24px var(--font-heading) }
.caption { fill: var(--muted-foreground); font-size: 12px }

.seat { fill: none; stroke: var(--group); stroke-width: 2; transition: fill 0.4s }
.is-seated { fill: var(--group) }
.is-invited { fill: color-mix(in oklab, var(--group) 22%, transparent) }
.is-empty { stroke-dasharray: 3 4; stroke-linecap: round; opacity: 0.7 }
