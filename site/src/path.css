polyline { fill: none; stroke-linecap: round; stroke-linejoin: round }
.path { stroke: #fff; stroke-width: 5; stroke-dasharray: 0 11 }
.path-end { fill: none; stroke: #fff; stroke-width: 3 }
.exposed { stroke: #f0452c; stroke-width: 13 }
.exposed-wait { fill: #f0452c55; stroke: #f0452c; stroke-width: 7 }

.threads polyline { stroke: currentColor; stroke-width: 2.5 }
.threads .to-diner { stroke-dasharray: 5 7 }
.threads circle { fill: currentColor }

.mark > circle { fill: currentColor; stroke: var(--night); stroke-width: 2 }
.mark > path { fill: none; stroke: var(--night); stroke-width: 3; stroke-linecap: round }
.mark text { fill: var(--night); font: 700 26px sans-serif }
.mark .length { font-size: 21px; letter-spacing: -1px }
.mark .seconds { font-size: 19px; letter-spacing: -1px }
.mark .seconds.long { font-size: 15px }
.seconds tspan { font-size: 12px }

/* What's lost is drawn hollow. */
.withdraws > circle, .loses > circle, .declines > circle { fill: var(--night); stroke: currentColor; stroke-width: 3 }
.withdraws > path, .loses > path, .declines > path { stroke: currentColor }

.waits, .waits-threads { color: #fff }
.offers, .offers-threads, .declines, .declines-threads { color: var(--brass) }
.asks, .asks-threads, .withdraws, .withdraws-threads, .loses, .loses-threads { color: var(--alarm) }
.serves, .serves-threads, .eats, .eats-threads { color: var(--mint) }
.calms, .calms-threads { color: var(--rose) }
.fetches, .fetches-threads { color: var(--cream) }
