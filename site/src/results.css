.results { width: min(47rem, 100vw - 1rem); max-width: none; background: var(--panel); color: var(--cream) }

header { display: block; text-align: center }
header h2 { font-size: 0.8rem }
.verdict { margin: 0; font-size: clamp(1.4rem, 5vw, 2.1rem); font-style: italic; line-height: 1.2; outline: none }

.takings { display: grid; grid-template-columns: 2fr 3fr; gap: clamp(0.6rem, 3vw, 2rem); align-items: center; margin-block: 1.1rem }

.receipt {
  padding: 0.8rem clamp(0.5rem, 2vw, 1.2rem) 1.4rem;
  background: var(--cream);
  color: var(--ink);
  font: clamp(0.75rem, 3vw, 0.95rem) / 1.55 ui-monospace, "Liberation Mono", monospace;
  rotate: -1.5deg;
  mask: conic-gradient(from -45deg at bottom, #0000, #000 1deg 89deg, #0000 90deg) 50% / 14px 100%;
}

.receipt h3 { margin: 0; font: inherit; font-weight: 700; letter-spacing: 0.1em; text-align: center; text-transform: uppercase }
.receipt ol { margin: 0.4rem 0; padding: 0.4rem 0; border-block: 1.5px dashed #a8946c }
.receipt li, .total { display: flex; justify-content: space-between; align-items: baseline; margin: 0 }
.total strong { font-size: 1.45em }

figure { margin: 0; text-align: center }
figure svg { width: 100%; max-height: 16rem }
figcaption { display: grid; color: var(--cream) }
figcaption strong { font-size: clamp(1rem, 4vw, 1.3rem) }
figcaption small { color: var(--faded); font-style: italic; font-size: 0.95rem }

.stars { display: grid; justify-items: center; gap: 0.1rem; margin-bottom: 0.8rem; font-size: clamp(0.85rem, 3.8vw, 1rem) }
.asked { margin: 0; color: var(--faded); font-style: italic }

/* On a small phone the rest scrolls, and the way on stays in sight. */
footer { position: sticky; bottom: 0; display: flex; flex-wrap: nowrap; justify-content: center; gap: 0.6rem; margin-top: 0.6rem; padding-top: 0.4rem; background: var(--panel) }
footer button { flex: 0 1 auto; height: auto; padding-block: 0.3rem; line-height: 1.1; white-space: normal }
