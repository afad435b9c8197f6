svg { display: block; width: 100%; border-radius: 0.4rem; background: var(--sea); cursor: crosshair; touch-action: none; user-select: none }

polygon { fill: #17303c22; stroke: var(--ink); stroke-width: 2; stroke-dasharray: 6 5; stroke-linejoin: round }
polygon.sound { fill: var(--island); stroke: var(--island-edge); stroke-dasharray: none }
circle { fill: var(--island-edge) }

.rule { stroke: #24505f30 }
.pen { stroke: var(--ink); stroke-width: 3 }
text { fill: #24505f; font: italic 18px var(--font-heading); text-anchor: middle }
.hint { font-size: 32px }
