@import "stet/look";

@palette { color: #e2492b; gray: cool }

:root {
  --night: #0e1c26;
  --panel: #162935;
  --rule: #2b4352;
  --paper: #f4ecd8;
  --faded: #a9bcc4;
  --ink: #17303c;
  --sea: #a9d0d3;
  --island: #e2492b;
  --island-edge: #7d1c0a;
  --ember: #ff9273;
  --font-heading: "Iowan Old Style", "Palatino Linotype", Palatino, Georgia, "Liberation Serif", serif;
  --font-sans: "Avenir Next", "Segoe UI", Roboto, "Helvetica Neue", "Liberation Sans", sans-serif;
}

body, main { background: var(--night); color: var(--paper) }
html { scroll-padding: 0 }
h1, h2, h3 { font-family: var(--font-heading); font-weight: 400; letter-spacing: -0.01em }
h1, h2, h3, p, dl, dd { margin: 0 }

.eyebrow { color: var(--faded); font-size: 0.75rem; letter-spacing: 0.12em; text-transform: uppercase }
