/* The board is square, so the window's height limits the width too. */
.studio {
  width: min(40rem, 100vw - 1rem, max(100svh - 12.5rem, 20rem));
  max-width: none;
  padding: 1rem;
  border: 1px solid var(--rule);
  background: var(--panel);
  color: var(--paper);
}

h2 { margin-bottom: 0.7rem; font: 1.6rem / 1.1 var(--font-heading) }
p { margin: -0.4rem 0 0.4rem; color: var(--paper) }
.row { --gap: 0.2rem }

/* There's room for two lines, so that the board doesn't shift under a finger as the advice changes. */
@media (max-width: 520px), (max-height: 700px) {
  p { min-height: 2lh }
}
