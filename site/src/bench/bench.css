.bench {
  display: grid;
  grid-template:
    "intro maps" auto
    "globe maps" minmax(9rem, 1fr)
    "controls maps" auto / clamp(17.5rem, 23vw, 23rem) minmax(0, 1fr);
  gap: 0.8rem 1.8rem;
  max-width: 110rem;
  min-height: clamp(40rem, 100svh, 64rem);
  margin: 14svh auto 0;
  padding: 1.2rem 1.8rem;
}

h2 { margin-bottom: 0.4rem; font-size: 2rem; line-height: 1.1 }
.bench > header { grid-area: intro; line-height: 1.45 }
.controls { grid-area: controls; display: grid; align-content: start; gap: 0.7rem }

.maps {
  grid-area: maps;
  display: grid;
  grid-template: repeat(3, 1fr) / repeat(3, minmax(0, 1fr));
  gap: 0.6rem;
}

.map { display: flex; flex-direction: column; gap: 0.4rem; padding: 0.4rem 0.7rem 0.6rem; border-radius: 0.6rem; outline: none; background: var(--panel) }
.map header { position: relative; display: flex; flex-wrap: wrap; align-items: center; gap: 0.1rem 0.5rem; min-height: 1.6rem; padding-right: 1.2rem }
.map header button { position: absolute; top: -0.1rem; right: -0.4rem; color: var(--faded) }

/* Each experiment counts the room for its readings in these lines. */
.map footer {
  --reading-leading: 1.3;
  --reading-line: calc(var(--reading-leading) * 1em);
  container-type: inline-size;
  font-size: 0.76rem;
  line-height: var(--reading-leading);
}

h3 { font-size: clamp(0.92rem, 1.3vw, 1.2rem) }

.large { grid-area: 1 / 1 / 3 / 3; padding: 0.7rem 1rem 0.8rem }
.large h3 { font-size: 1.5rem }
.large footer { font-size: 0.95rem }

.picture { position: relative; flex: 1 }

@media (min-width: 1600px) {
  .bench > header { font-size: 1rem }
  .map:not(.large) footer { font-size: 0.875rem }
}

/* A square map leaves room for its reading at the side. */
@media (min-width: 1041px) {
  .large:is(.mercator, .polar) { display: grid; grid-template: auto 1fr / minmax(0, 1fr) 28%; column-gap: 1rem }
  .large:is(.mercator, .polar) header { grid-column: 1 / 3 }
  .large:is(.mercator, .polar) footer { container-name: beside-map; align-self: center; font-size: 0.85rem }
}

@media (max-width: 1040px) {
  .bench {
    grid-template: "intro intro" auto "maps maps" auto "globe controls" minmax(16rem, auto) / 1fr 1fr;
    padding: 1rem;
  }

  .picture { min-height: 16vw }
}

/* On a phone, the globe fills the gap that five small maps leave in two columns. */
@media (max-width: 700px) {
  .bench {
    grid-template: "intro intro" "controls controls" "large large" / minmax(0, 1fr) minmax(0, 1fr);
    gap: 0.5rem;
    padding: 0.7rem;
  }

  .maps { display: contents }
  .controls { padding: 0.4rem 0 }
  .large { grid-area: large }
  .map:not(.large) h3 { width: 100% }
  .picture { flex: none; height: 26vw }
  .large .picture { height: 72vw }
}
