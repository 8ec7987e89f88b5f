@import "stet/look";

@palette { color: #d9a441; gray: warm }

:root {
  color-scheme: dark;
  --font-sans: "Iowan Old Style", "Palatino Linotype", Palatino, Georgia, "Liberation Serif", serif;
  --font-heading: var(--font-sans);
  --font-size: 17px;
  --night: #140d0c;
  --panel: #231715;
  --brass: #e0b35c;
  --cream: #f6ecd6;
  --faded: #c2b193;
  --ink: #33211a;
  --alarm: #ff7a5c;
  --chill: #8fd0ff;
  --rose: #ffb3d1;
  --mint: #8fe0b0;
  --background: var(--night);
  --card: var(--panel);
  --popover: var(--panel);
}

body { background: var(--night); color: var(--cream) }

svg text { text-anchor: middle }
.dial { fill: none; stroke: currentColor; stroke-width: 4 }

h2 { color: var(--brass); font-size: 0.78rem; font-weight: 700; letter-spacing: 0.14em; text-transform: uppercase }
