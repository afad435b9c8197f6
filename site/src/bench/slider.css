.slider { display: flex; align-items: center; gap: 0.4rem; font-weight: 400 }
.slider span { flex: 0 0 var(--label-width, 4.2rem) }
.slider input { flex: 1; min-width: 0; margin: 0 }
.slider .position { flex-basis: 3.2rem; font-variant-numeric: tabular-nums; text-align: right; white-space: nowrap }
