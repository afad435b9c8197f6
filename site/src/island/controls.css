.group { display: grid; grid-template-columns: minmax(0, 1fr); gap: 0.3rem }
div.lands { display: grid; grid-template-columns: repeat(3, minmax(0, 1fr)) }
div.voyages button { padding-inline: 0.15rem }

label { display: flex; align-items: center; gap: 0.6rem; font-weight: 400 }
select { flex: 1; min-width: 0; background-color: var(--panel); color: var(--paper); font-size: 0.875rem }

/* Its line is kept while it's empty, so that the controls don't shift under a finger. */
.truly { height: 1lh; color: var(--gold); font: 1.25rem / 1.2 var(--font-heading); font-variant-numeric: lining-nums }

/* In a laptop's window, lower controls leave room for the globe above them. */
@media (min-width: 1041px) and (max-height: 880px) {
  .choices button, select { height: 1.6rem; min-height: 0; padding-block: 0 }
  .group:has(.voyages) { gap: 0 }
  .voyages { margin-top: 0.2rem }
}
