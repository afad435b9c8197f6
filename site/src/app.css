nav { position: absolute; top: 0.7rem; right: 4vw; z-index: 2; display: flex; gap: 1.4rem }
a { padding: 0.3rem 0; color: var(--faded); text-underline-offset: 0.3em }
a:hover { color: var(--paper) }

footer {
  display: grid;
  justify-items: start;
  gap: 1.2rem;
  max-width: 42rem;
  margin: auto;
  padding: 22svh 1.2rem;
  font-size: 1.125rem;
  line-height: 1.6;
}

h2 { font-size: clamp(2rem, 5vw, 2.8rem); line-height: 1.05 }
em { color: var(--ember) }
.method { color: var(--faded); font-size: 0.9rem }
