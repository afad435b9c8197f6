.copy { fill: #ffd9cc; fill-opacity: 0.8 }

/* A dark line on a light one shows on the sea, on any land and on the island. */
.halo, .compared { fill: none; pointer-events: none }
.halo { stroke: #fff; stroke-opacity: 0.85; stroke-width: 2.8 }
.compared { stroke: var(--night); stroke-width: 1.3 }
