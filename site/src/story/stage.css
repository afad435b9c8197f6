svg {
  width: 100%;
  height: 100%;
  min-height: 0;
  overflow: visible;
  touch-action: pan-y pinch-zoom;
  user-select: none;
}

svg:focus:not(:focus-visible) { outline: none }
.spins { cursor: grab }
.underside { fill: #b9ad91 }
.circles { fill: var(--island); fill-opacity: 0.5 }
