.view { stroke: #ffc857; stroke-opacity: 0.45 }
.view.caught { fill: #ff6a45; fill-opacity: 0.45; stroke: #ff8a6c }
.view.harmless { fill: #bfeee0; fill-opacity: 0.07; stroke: #bfeee0; stroke-opacity: 0.35; stroke-dasharray: 4 6 }
.view.harmless.caught { fill-opacity: 0.2; stroke-opacity: 0.8 }

.paper { fill: #fffaf0; stroke: var(--ink); stroke-width: 2 }
.request { color: #4cc98a; animation: pop 0.25s ease-out }
.request.late, .thought { color: var(--alarm) }

.worry { color: var(--chill); fill: currentColor }
.worry text { fill: var(--night); font: 700 15px sans-serif }
.worry.fretting { color: var(--alarm); animation: tremble 0.3s linear infinite }

@keyframes pop { 0% { scale: 0.2 } 70% { scale: 1.25 } }
@keyframes tremble { 25% { rotate: -7deg } 75% { rotate: 7deg } }

@media (prefers-reduced-motion: reduce) {
  .request, .worry.fretting { animation: none }
}
