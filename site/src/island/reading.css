/* There's room for the longest reading, so that none resizes a map in the middle of a drag. It can
   still grow, for a wider font. The room is the "×" figure's height, and then the most lines that
   each part takes. So if you reword a part, change its count at each width where it now wraps
   differently. The widths are in ems, since the large map's lettering is larger. */
.reading {
  --figure-height: 1.8em;
  --area-lines: 0; /* "looks like 24.1 million km²", which fits beside the figure */
  --share-lines: 1; /* "Looks 94% of Solmara" */
  --detail-lines: 1; /* "Angles off by up to 92° · split" */
  --lines: calc(var(--area-lines) + var(--share-lines) + var(--detail-lines));
  display: flex;
  align-items: center;
  gap: 0.8em;
  min-height: calc(var(--figure-height) + var(--lines) * var(--reading-line));
}

svg { flex: none; width: 4.3em; height: 4.3em; padding: 0.3em; overflow: visible; border-radius: 0.35rem; background: var(--night) }
.truth { fill: none; stroke: var(--paper); stroke-linejoin: round; vector-effect: non-scaling-stroke }

b { color: var(--ember); font: 1.7em / 1 var(--font-heading) }
b.true { color: var(--paper) }
span { display: inline-block }
.share { color: var(--gold); font-weight: 600 }
.detail { color: var(--faded) }

/* A phone has a little more to spare. */
@media (max-width: 700px) {
  .reading { --figure-height: 2em; align-items: start; gap: 0.5em }
}

/* A long area drops below the figure. A wider reading keeps a line for the share even when it has
   none, since the close-up is that high anyway, but from here on that line would be wasted. */
@container (max-width: 23em) {
  .reading { --area-lines: 1 }
  .reading:not(.has-share) { --share-lines: 0 }
}

/* The close-up shrinks into the corner, and the figure's line grows to clear it. */
@container (max-width: 20.75em) {
  .reading { --figure-height: 3.1em; position: relative; align-items: start }
  svg { position: absolute; right: 0; height: 2.9em }
  b { display: block; line-height: 1.75 }
}

@container (max-width: 15.75em) {
  .reading { --detail-lines: 2 }
}

@container (max-width: 13.75em) {
  .reading { --share-lines: 2 }
}

@container (max-width: 12em) {
  .reading { --area-lines: 2 }
}

/* Beside a square map, the close-up is large and the words go under it. */
@container beside-map (min-width: 0) {
  .reading { flex-direction: column; align-items: stretch; height: 19rem }
  svg { position: static; width: 100%; height: 10rem; padding: 0.8em }
  b { display: block; font-size: 2.8em; line-height: 1 }
}
