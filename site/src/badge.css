.promise {
  padding: 0.2em 0.7em;
  border-radius: 1em;
  background: color-mix(in srgb, currentColor 15%, transparent);
  font: 600 0.72rem / 1.4 var(--font-sans);
  white-space: nowrap;
}

.areas { color: #9fdcae }
.angles { color: #f5d27f }
.neither { color: var(--faded) }
