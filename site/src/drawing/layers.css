path {
  stroke-linecap: round;
  stroke-linejoin: round;
  vector-effect: non-scaling-stroke;
}

.sea { fill: var(--sea) }
.coast { fill: none; stroke: #51625f; stroke-width: 0.7 }
.grid { fill: none; stroke: #24505f38; stroke-width: 0.7 }
.equator { stroke: #24505f80 }

/* Each land has its own tint, as in a hand-colored atlas. */
.hrimland, .farsouth { fill: #fbf9f1 }
.solmara { fill: #efd594 }
.norvane { fill: #cbd8a2 }
.vespera { fill: #efcfb4 }
.ombria { fill: #d9c9dc }

text {
  fill: var(--ink);
  font-family: var(--font-heading);
  font-style: italic;
  text-anchor: middle;
  dominant-baseline: middle;
}

/* This can be read over the island, and lets a press through to it. */
text.haloed {
  fill: var(--night);
  stroke: #fff;
  stroke-width: 0.3em;
  stroke-linejoin: round;
  paint-order: stroke;
  pointer-events: none;
}

@media (max-width: 700px), (max-height: 520px) {
  text { transform: scale(1.35); transform-box: fill-box; transform-origin: center }
}
