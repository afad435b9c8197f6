/* There's room for the longest reading, so that none resizes a map in the middle of a drag. It can
   still grow, for a wider font. The widths are in ems, since the large map's lettering is larger. */
.reading { display: flex; align-items: center; gap: 0.8em; min-height: calc(4.4em + var(--share-line, 0em)) }

/* A narrow reading wraps, and then has no line to spare for a share. */
@container (max-width: 23em) {
  .has-share { --share-line: 1.3em }
}

svg { flex: none; width: 4.3em; height: 4.3em; padding: 0.3em; overflow: visible; border-radius: 0.35rem; background: var(--night) }
.truth { fill: none; stroke: var(--paper); stroke-linejoin: round; vector-effect: non-scaling-stroke }

b { color: var(--ember); font: 1.7em / 1 var(--font-heading) }
b.true { color: var(--paper) }
span { display: inline-block }
.share { color: var(--gold); font-weight: 600 }
.detail { color: var(--faded) }

@media (max-width: 700px) {
  .reading { align-items: start; gap: 0.5em; min-height: calc(4.6em + var(--share-line, 0em)) }
}

@container (max-width: 20.75em) {
  .reading { position: relative; align-items: start; min-height: calc(7em + var(--share-line, 0em)) }
  svg { position: absolute; right: 0; height: 2.9em }
  b { display: block; line-height: 1.75 }
}

/* From this width on, the line about angles doesn't wrap. */
@container (15.75em < width <= 20.75em) {
  .reading { min-height: calc(5.7em + var(--share-line, 0em)) }
}

/* On a narrow phone the share wraps too, and then so does the area. */
@container (max-width: 13.75em) {
  .has-share { --share-line: 2.6em }
}

@container (max-width: 12em) {
  .reading { min-height: calc(8.3em + var(--share-line, 0em)) }
}

@container beside-map (min-width: 0) {
  .reading { flex-direction: column; align-items: stretch; height: 19rem }
  svg { position: static; width: 100%; height: 10rem; padding: 0.8em }
  b { display: block; font-size: 2.8em; line-height: 1 }
}
