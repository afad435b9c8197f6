/* There's room for the longest reading, so that none resizes a map in the middle of a drag. It can
   still grow, for a wider font. The widths are in ems, since the large map's lettering is larger. */
.reading { min-height: 3.2em }
.fate { color: var(--ember); font: 1.6em / 1.15 var(--font-heading) }
.straight { color: var(--paper) }
.detail { color: var(--faded) }

@container (max-width: 21em) {
  .reading { min-height: 4.5em }
}

/* On a narrow phone the heading takes two lines, and the ruler's way three. */
@container (max-width: 12.2em) {
  .reading { min-height: 7.6em }
}

@container beside-map (min-width: 0) {
  .reading { min-height: 0 }
  .fate { margin-bottom: 0.3em; font-size: 2.5em; line-height: 1 }
}
