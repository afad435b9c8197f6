/* The height is fixed, so that a longer reading never resizes a map in the middle of a drag. */
.reading { display: flex; align-items: center; gap: 0.7em; height: 4.3em }
b { color: var(--ember); font: 1.7em / 1 var(--font-heading) }
b.true { color: var(--paper) }
span { white-space: nowrap }
.detail { color: var(--faded) }
