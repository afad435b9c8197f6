div.lands { display: grid; grid-template-columns: repeat(3, minmax(0, 1fr)) }

.comparing { display: grid; gap: 0.3rem }
label { display: flex; align-items: center; gap: 0.6rem; font-weight: 400 }
select { flex: 1; min-width: 0; background-color: var(--panel); color: var(--paper); font-size: 0.875rem }

/* Its line is kept while it's empty, so that the controls don't shift under a finger. */
.truly { height: 1lh; color: var(--gold); font: 1.25rem / 1.2 var(--font-heading); font-variant-numeric: lining-nums }
