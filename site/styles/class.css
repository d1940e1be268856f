.class-tab { --gap: 0.75rem }
#class-advice, #changed-pairs { margin: 0; overflow-wrap: anywhere }

/* A pair's status comes after all of its controls, so it can grow without moving them. */
.pairs { --background: white; container-type: inline-size }
.pairs :is(table, thead, tbody) { display: block; width: auto; min-width: 0 }

.pairs tr {
  display: grid;
  grid-template-columns: minmax(0, 1fr) repeat(4, 7.2rem) 6rem;
  align-items: start;
  gap: 0.35rem 0.5rem;
  padding: 0.55rem 0.8rem;
  border-top: 1px solid var(--rule);
}

.pairs tr:has([aria-current="true"]) { background: var(--sky); box-shadow: inset 4px 0 var(--reference) }
.pairs tr > :is(th, td) { display: block; width: auto; min-width: 0; height: auto; padding: 0; overflow: visible; border: 0; background: none; box-shadow: none; white-space: normal }
.pairs tr > th { position: static; font-size: 0.78rem }
.pairs tr > th:nth-last-child(-n + 3) { position: absolute; clip-path: inset(50%) }
.pairs tr > td:only-child { grid-column: 1 / -1 }
.pairs .pair-outcome { grid-column: 2 / -1 }
.pairs tr > td:is(.pair-ticks, .pair-buttons) { display: flex; align-items: center; gap: 0.6rem }
.pairs tr > td.pair-buttons { justify-content: end; gap: 0.2rem }
.pairs :is(.pair-name, .pair-size) input { width: 100%; min-width: 0; font-weight: 600 }
.pairs .pair-size .input { width: 100% }
.pairs .pair-ticks label { column-gap: 0.3rem; font-size: 0.82rem }

.outcome { display: flex; flex-wrap: wrap; align-items: baseline; gap: 0.25rem 0.8rem; font-size: 0.85rem }
.outcome .problem { color: #b01426 }
.outcome .caution { margin: 0 }

.add-pair { margin: 0.2rem 0.8rem 0.8rem }

.paste-box { display: grid; justify-items: start; gap: 0.5rem; max-width: none; padding: 0.6rem 0.8rem 0.8rem }
.paste-box > :is(label, .alert) { width: 100%; margin: 0 }
.paste-box textarea { width: 100%; min-height: 4.5rem }

/* With no room for columns, each pair is a card whose sizes have their own labels. */
@container (max-width: 49rem) {
  .pairs thead { display: none }
  .pairs tbody { display: grid; grid-template-columns: repeat(auto-fit, minmax(min(19rem, 100%), 1fr)) }
  .pairs tr { grid-template-columns: repeat(2, minmax(0, 1fr)); align-content: start; gap: 0.45rem 0.55rem; padding-block: 0.8rem }
  .pairs :is(.pair-name, .pair-outcome) { grid-column: 1 / -1 }
  .pairs .pair-buttons { grid-area: 4 / 2 }
  .pairs .pair-name input { font-size: 1.05rem; font-weight: 800 }
  .pairs .pair-size::before { content: attr(data-label); display: block; font-size: 0.8rem }
  .pairs .pair-ticks label { padding-block: 0.4rem }
}
