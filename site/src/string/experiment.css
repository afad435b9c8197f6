/* There's room for the longest reading, so that none resizes a map in the middle of a drag. It can
   still grow, for a wider font. The room is the most lines that each part takes. So if you reword a
   part, change its count at each width where it now wraps differently. The widths are in ems, since
   the large map's lettering is larger. */
.reading {
  --fate-size: 1.6em;
  --fate-leading: 1.15;
  --fate-lines: 1; /* "Breaks at the edge" */
  --detail-lines: 1; /* "The ruler’s way is 170% longer: 23,960 km" */
  --spare: 0.06em; /* This rounds the room up to a tenth of an em. */
  min-height: calc(
    var(--fate-lines) * var(--fate-size) * var(--fate-leading) + var(--detail-lines) * var(--reading-line) + var(--spare)
  );
}

.fate { color: var(--ember); font: var(--fate-size) / var(--fate-leading) var(--font-heading) }
.straight { color: var(--paper) }
.detail { color: var(--faded) }

@container (max-width: 21em) {
  .reading { --detail-lines: 2 }
}

@container (max-width: 12.2em) {
  .reading { --fate-lines: 2; --detail-lines: 3; --spare: 0.02em }
}

/* A reading that's beside its map can't resize it. */
@container beside-map (min-width: 0) {
  .reading { min-height: 0 }
  .fate { margin-bottom: 0.3em; font-size: 2.5em; line-height: 1 }
}
