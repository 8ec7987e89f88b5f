/* How these change in a small window is in app.css, with the rest of the layouts. */
section { display: flex; flex-direction: column; gap: 0.7rem; padding: 0.9rem; border-radius: 10px; line-height: 1.3 }

.story { flex: 1 0 auto; background: var(--panel) }

/* The plate takes whatever height is left over. */
.story svg { flex: 1 1 0; min-height: 0; width: 100% }
.lead { color: var(--brass); font-size: 1.15rem; font-style: italic; line-height: 1.2 }
.story ul { display: grid; gap: 0.6rem; list-style: none; margin: 0; padding: 0 }
.story li { display: flex; align-items: center; gap: 0.6rem; margin: 0 }
i { display: grid; place-items: center; flex: none; width: 1.8rem; height: 1.8rem; color: var(--night); border-radius: 50%; font: 700 1rem sans-serif }
.seen { background: var(--alarm) }
.unseen { background: var(--chill) }
.glimpsed { background: var(--rose) }

p { margin: 0 }
.tonight { gap: 0.4rem; background: var(--panel); font-size: 0.95rem }
.week { display: grid; grid-template-columns: repeat(5, 1fr); gap: 0.2rem }
.week button { display: grid; justify-items: center; gap: 0; padding: 0.35rem 0; border-radius: 6px; background: #38261f; line-height: 1.15 }
.week button:hover { background: #523829 }
.week small { display: flex; align-items: center; color: var(--brass); font-size: 0.7rem }
.week small :global(.rosette) { font-size: 0.8rem; opacity: 0.5 }
.week small :global(.rosette.filled) { opacity: 1 }
.week button[aria-pressed="false"] :global(.filled) { color: var(--mint) }
.week button[aria-pressed="true"] { background: var(--brass); color: var(--night); font-weight: 700 }
.week button[aria-pressed="true"] small { color: inherit }
.best { color: var(--brass); font-size: 0.9rem }
