.studio {
  /* The rows above and below the board, with their gaps. The advice is counted as one line. */
  --heading-row: 2.45rem;
  --advice-row: 2.25rem;
  --button-row: 2rem;
  --rows: calc(var(--heading-row) + var(--advice-row) + var(--button-row));

  /* What's left of the window on two opposite sides together. The height's also has to hold any
     further lines of advice. */
  --least-margins: 1rem;
  --spare-height: 5.8rem;

  /* The board is square, so the dialog is as high as its width and those rows. */
  --width: min(40rem, 100vw - var(--least-margins), max(100svh - var(--rows) - var(--spare-height), 20rem));
  width: var(--width);
  max-width: none;
  padding: 1rem;
  border: 1px solid var(--rule);
  background: var(--panel);
  color: var(--paper);
}

h2 { margin-bottom: 0.7rem; font: 1.6rem / 1.1 var(--font-heading) }
p { margin: -0.4rem 0 0.4rem; color: var(--paper) }
.row { --gap: 0.2rem }

/* There's room for two lines, so that the board doesn't shift under a finger as the advice changes. */
@media (max-width: 520px), (max-height: 700px) {
  p { min-height: 2lh }
}

/* A larger dialog seldom needs a second line, so it's placed for one and grows downward. It's a
   little above the center, to leave more room below. */
@media (width > 520px) and (height > 700px) {
  .studio {
    --extra-below: 0.9rem;
    margin-top: calc((100svh - var(--width) - var(--rows) - var(--extra-below)) / 2);
  }
}

/* In a low window, the words and the buttons go beside the board, which alone sets the height. */
@media (max-height: 600px) and (orientation: landscape), (max-height: 600px) and (min-width: 560px) {
  .studio {
    --frame: 2.25rem; /* The padding and the border on two sides, rounded up. */
    --gutter: 1rem;
    --narrowest-words: 14rem;
    --widest-words: 20rem;
    --around: calc(var(--least-margins) + var(--frame));
    --board: max(15rem, min(100svh - var(--around), 100vw - var(--around) - var(--gutter) - var(--narrowest-words)));
    --width: min(var(--frame) + var(--board) + var(--gutter) + var(--widest-words), 100vw - var(--least-margins));
    display: grid;
    grid-template: auto 1fr auto / var(--board) minmax(0, 1fr);
    column-gap: var(--gutter);
    max-height: calc(100svh - var(--least-margins));
  }

  .board { grid-area: 1 / 1 / 4; margin: 0 }
  p { margin-top: 0 }
}
