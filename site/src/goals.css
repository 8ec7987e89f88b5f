ul { display: flex; flex-wrap: wrap; gap: 0.1rem 1.4rem; list-style: none; margin: 0; padding: 0; color: var(--faded) }
li { display: flex; gap: 0.4rem; margin: 0 }
li span { color: var(--brass) }
.met { color: var(--cream) }

.ribbon { display: flex; gap: 0.4rem; margin: 0; color: var(--faded) }
.ribbon.won { color: var(--cream) }
.ribbon .rosette { margin-top: 0.2em; color: var(--mint) }
.rosette { display: flex }
.rosette :global(svg) { width: 1em; height: 1em }
.rosette.filled :global(svg) { fill: currentColor }
