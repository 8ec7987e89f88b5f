/* How these change in a small window is in app.css, with the rest of the layouts. */
.planner { grid-area: planner; align-self: start; display: flex; gap: 0.25rem; outline: none }

button { flex: 1 1 auto; display: grid; place-content: center; gap: 0; min-width: 2.75rem; height: 2.75rem; padding: 0; font-size: 0.9rem; font-weight: 700; line-height: 1.1; touch-action: manipulation; user-select: none; -webkit-user-select: none }
.offer { font-size: 0.8rem }
small { color: inherit; font-size: 0.68rem; font-weight: 400; opacity: 0.8 }

@media (pointer: coarse) {
  small { display: none }
}
