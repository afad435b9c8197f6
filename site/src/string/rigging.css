path { fill: none }
.ports { stroke: var(--ink); stroke-width: 4 }
.ruler { stroke: var(--ink); stroke-width: 1.4; stroke-dasharray: 4 4 }
.string { stroke: var(--island); stroke-width: 2.8 }
.pin { stroke: var(--island-edge); stroke-width: 12 }
.pin-head { stroke: #fff; stroke-width: 7 }
.behind { visibility: hidden }

text {
  fill: var(--ink);
  stroke: var(--paper);
  stroke-width: 0.3em;
  stroke-linejoin: round;
  paint-order: stroke;
  font-weight: 600;
  text-anchor: middle;
  pointer-events: none;
}
