/* How these change in a small window is in app.css, with the rest of the layouts. */
section { background: var(--panel); border-radius: 10px; padding: 0.7rem 0.9rem }

.supper { color: var(--mint) }
.supper svg { display: block; width: 100%; max-height: 22dvh; overflow: visible }
.supper p { display: flex; justify-content: space-between; align-items: baseline; color: var(--cream) }
.supper small { color: var(--faded); font-size: 0.95rem; font-style: italic }

.load { display: flex; justify-content: space-between; gap: 0.6rem }
.load div { display: grid; grid-template-columns: repeat(var(--slots), 2.6rem); gap: 0.3rem 0.2rem }
.load h2 { grid-column: 1 / -1 }
.hands { --slots: 2 }
.tray { --slots: 3 }

.slot { width: 100%; min-height: 0; aspect-ratio: 1; padding: 0.2rem; border-radius: 50%; background: var(--cream) }
.slot svg { width: 100%; height: 100% }
.slot.vacant { background: none; border: 1.5px dashed #7a6650 }
button.slot:hover { background: #ffc9b8 }

/* There's always room here for the heading and a whole request. */
.pad { flex: 1; min-height: 5.5rem; overflow-y: auto; background: var(--cream); color: var(--ink) }
.pad h2 { color: #7a4f1d }
.pad p { margin-top: 0.4rem; font-style: italic; color: #6b5844 }
.pad ol { list-style: none; margin: 0; padding: 0 }
.pad li { display: flex; align-items: center; gap: 0.5rem; margin: 0; padding: 0.25rem 0; border-bottom: 1px solid #d9c9a4; line-height: 1.1 }
.pad li svg { width: 1.9rem; flex: none }
.pad li span { flex: 1; display: grid }
.pad small { color: #6b5844 }
.pad .late time { color: #b3261e; font-weight: 700 }
