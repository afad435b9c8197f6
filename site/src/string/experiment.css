/* The height is fixed, so that a longer reading never resizes a map in the middle of a drag. */
.reading { height: 3.2em }
.fate { color: var(--ember); font: 1.6em / 1.15 var(--font-heading) }
.straight { color: var(--paper) }
.detail { color: var(--faded) }

@container (max-width: 15.5rem) {
  .reading { height: 4.5em }
}

@container beside-map (min-width: 0) {
  .reading { height: auto }
  .fate { margin-bottom: 0.3em; font-size: 2.5em; line-height: 1 }
}
