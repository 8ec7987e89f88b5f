.help { width: min(47rem, 100vw - 1rem); max-width: none; color: var(--cream) }

header { display: flex; align-items: center; gap: 0.5rem }
.title { flex: 1; margin: 0; color: var(--cream); font-size: 1.7rem; font-style: italic }

.rules { display: grid; grid-template-columns: repeat(auto-fit, minmax(15rem, 1fr)); gap: 1rem 1.8rem; margin-block: 1rem }
.rules h2 { margin: 0 0 0.2rem; font-size: 0.78rem }
.rules p { margin: 0; line-height: 1.35 }

details :global(dl.shortcuts) { display: grid; grid-template-columns: repeat(auto-fit, minmax(9.5rem, 1fr)); gap: 0 1.2rem }
