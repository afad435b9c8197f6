@import "stet/look";

@palette { color: #e2492b; gray: cool }

:root {
  --night: #0e1c26;
  --panel: #162935;
  --rule: #2b4352;
  --paper: #f4ecd8;
  --faded: #a9bcc4;
  --ink: #17303c;
  --sea: #a9d0d3;
  --island: #e2492b;
  --island-edge: #7d1c0a;
  --ember: #ff9273;
  --gold: #f5d27f;
  --font-heading: "Iowan Old Style", "Palatino Linotype", Palatino, Georgia, "Liberation Serif", serif;
  --font-sans: "Avenir Next", "Segoe UI", Roboto, "Helvetica Neue", "Liberation Sans", sans-serif;
}

body, main { background: var(--night); color: var(--paper) }
html { scroll-padding: 0 }
h1, h2, h3 { font-family: var(--font-heading); font-weight: 400; letter-spacing: -0.01em }
h1, h2, h3, p, dl, dd { margin: 0 }

.eyebrow { color: var(--faded); font-size: 0.75rem; letter-spacing: 0.12em; text-transform: uppercase }
h2, h3, dd, b { font-variant-numeric: lining-nums tabular-nums }

/* Figures and rows of buttons, in an experiment's controls. */
.facts { display: flex; justify-content: space-between; gap: 1rem }
.facts div { display: block }
.facts dt { color: var(--faded); font-size: 0.75rem }
.facts dd { font: 1.6rem / 1.15 var(--font-heading) }
.facts div + div { text-align: right }
.choices { display: flex; flex-wrap: wrap; align-items: center; gap: 0.3rem }
.choices button { flex: 1 1 auto; padding-inline: 0.5rem; border: 1px solid var(--rule); background: var(--panel); color: var(--paper); font-size: 0.8rem }
.choices button:hover { border-color: var(--faded) }
.choices button[aria-pressed="true"] { background: var(--paper); color: var(--night) }

/* A map or a globe that can be dragged on, and the things on it. */
.pad { position: absolute; inset: 0; width: 100%; height: 100%; overflow: visible; cursor: crosshair; touch-action: pan-y pinch-zoom; user-select: none }
.handle { cursor: grab }
.pad:active, .pad:active .handle { cursor: grabbing }
.fingertip { stroke: transparent; stroke-width: 44 }

.pad path, .shore { stroke-linecap: round; stroke-linejoin: round; vector-effect: non-scaling-stroke }
.island { fill: var(--island); fill-opacity: 0.9 }
.shore { fill: none; stroke: var(--island-edge); pointer-events: none }
