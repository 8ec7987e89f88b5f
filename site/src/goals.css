ul { display: flex; flex-wrap: wrap; gap: 0.1rem 1.4rem; list-style: none; margin: 0; padding: 0; color: var(--faded) }
li { display: flex; gap: 0.4rem; margin: 0 }
span { color: var(--brass) }
.met { color: var(--cream) }
