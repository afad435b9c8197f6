.chapter {
  display: flex;
  flex-direction: column;
  justify-content: center;
  gap: 1rem;
  /* The padding is scrolling room for the change to the next map. */
  height: 130svh;
  padding-bottom: 30svh;
  font-size: 1.125rem;
  line-height: 1.6;
  scroll-margin: 0;
}

.chapter:last-child { height: 100svh; padding-bottom: 0 }

h1 { font-size: clamp(2.2rem, 6.4vw, 5.4rem); line-height: 0.98 }
h1 em { color: var(--ember); white-space: nowrap }
h2 { font-size: clamp(1.7rem, 3.4vw, 2.8rem); line-height: 1.05 }
.lead { font: 1.45em / 1.25 var(--font-heading) }
.title { display: flex; flex-wrap: wrap; align-items: center; gap: 0.5rem 1rem }
.cue { display: flex; align-items: center; gap: 0.5rem; color: var(--ember) }

.comparison { padding-top: 0.8em; border-top: 1px solid var(--rule); font-size: 0.85rem; color: var(--faded) }
.bar { display: flex; align-items: center; gap: 0.6rem; margin-top: 0.2rem }
.bar span { flex: 0 0 5.5rem }
.bar i { height: 0.6rem; border-radius: 2px; background: var(--paper) }
.bar:last-child i { background: var(--island) }
.bar b { color: var(--paper) }

@media (max-width: 800px) and (orientation: portrait) {
  .chapter { justify-content: start; gap: 0.55rem; padding-top: 53svh; font-size: 0.95rem; line-height: 1.45 }
}

@media (max-height: 520px) {
  .chapter { gap: 0.4rem; font-size: 0.85rem; line-height: 1.4 }
}
