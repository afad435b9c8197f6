.story {
  display: grid;
  grid-template-columns: minmax(0, min(25rem, 38vw)) minmax(0, 1fr);
  column-gap: 4vw;
  max-width: 110rem;
  margin: auto;
  padding: 0 4vw;
}

.chapters { grid-area: 1 / 1 }

.theater {
  grid-area: 1 / 2;
  position: sticky;
  top: 0;
  display: grid;
  grid-template: minmax(0, 1fr) 3rem auto / minmax(0, 1fr);
  justify-items: center;
  height: 100svh;
  padding: max(8svh, 3rem) 0 2svh;
}

#stage-caption { display: flex; align-items: center; gap: 0.7rem; padding-top: 0.8rem; font: italic 1.15rem var(--font-heading) }

nav { display: flex }
nav a { width: 1.6rem; height: 1.6rem; padding: 0.55rem; border-radius: 50%; background: #587383 content-box }
nav a:hover, nav a[aria-current="true"] { padding: 0.45rem; background-color: var(--ember) }

/* On a phone the picture takes the top half of the screen, and the words pass beneath it. */
@media (max-width: 800px) and (orientation: portrait) {
  .story { grid-template-columns: minmax(0, 1fr) }
  .theater { grid-area: 1 / 1; z-index: 1; grid-template-rows: minmax(0, 1fr) 2.2rem auto; height: 52svh; padding: 3rem 0 0; background: var(--night) }
}
