/* The board is square, so the window's height limits the width too. */
.studio {
  --width: min(40rem, 100vw - 1rem, max(100svh - 12.5rem, 20rem));
  width: var(--width);
  max-width: none;
  padding: 1rem;
  border: 1px solid var(--rule);
  background: var(--panel);
  color: var(--paper);
}

h2 { margin-bottom: 0.7rem; font: 1.6rem / 1.1 var(--font-heading) }
p { margin: -0.4rem 0 0.4rem; color: var(--paper) }
.row { --gap: 0.2rem }

/* There's room for two lines, so that the board doesn't shift under a finger as the advice changes. */
@media (max-width: 520px), (max-height: 700px) {
  p { min-height: 2lh }
}

/* A larger dialog seldom needs a second line, so it's centered for one and grows downward. */
@media (width > 520px) and (height > 700px) {
  .studio { margin-top: calc((100svh - var(--width) - 7.6rem) / 2) }
}

/* In a low window, the words and the buttons go beside the board, which alone sets the height. */
@media (max-height: 600px) and (orientation: landscape), (max-height: 600px) and (min-width: 560px) {
  .studio {
    --board: max(15rem, min(100svh - 3.25rem, 100vw - 18.25rem));
    --width: min(var(--board) + 23.25rem, 100vw - 1rem);
    display: grid;
    grid-template: auto 1fr auto / var(--board) minmax(0, 1fr);
    column-gap: 1rem;
    max-height: calc(100svh - 1rem);
  }

  .board { grid-area: 1 / 1 / 4; margin: 0 }
  p { margin-top: 0 }
}
