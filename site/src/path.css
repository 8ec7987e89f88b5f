polyline { fill: none; stroke-linecap: round; stroke-linejoin: round }
.path { stroke: #fff; stroke-width: 5; stroke-dasharray: 0 11 }
.path-end { fill: none; stroke: #fff; stroke-width: 3 }
.exposed { stroke: #f0452c; stroke-width: 13 }

.omen line { stroke: currentColor; stroke-width: 2.5; stroke-dasharray: 7 5 }
.omen circle { fill: currentColor; stroke: var(--night); stroke-width: 2 }
.omen text { fill: var(--night); font: 700 17px sans-serif }
.asks { color: var(--alarm) }
.serves { color: var(--mint) }
.calms { color: var(--rose) }
.fetches { color: var(--cream) }
