.conditions { display: grid; grid-template-columns: repeat(auto-fit, minmax(13rem, 1fr)); gap: 1rem; align-items: start }
.stops { border-block-start: 1px solid var(--border) }

.stop {
  display: grid;
  grid-template-columns: 1fr 10rem 2rem auto 14rem;
  column-gap: 0.75rem;
  align-items: start;
  padding-block: 0.75rem;
  border-block-end: 1px solid var(--border);
}

.stop-name { display: grid; min-width: 0; overflow-wrap: anywhere }
.stop-flow input { min-width: 0; text-align: end; font-variant-numeric: tabular-nums }
.stop-note input { width: 100% }
.stop-cloudy { margin-block-start: 0.375rem }
.stop-advice, .stop-standing { grid-column: 1 / -1; font-size: 0.875rem }
.stop-advice, .stop-standing:not(:empty) { margin-block-start: 0.5rem }
.stop-advice { display: flex; gap: 0.5rem; align-items: center; color: var(--primary-text) }

@media (width < 48rem) {
  .stop { grid-template-columns: 1fr auto auto }
  .stop-name { grid-column: 1 / -1; margin-block-end: 0.5rem }
  .stop-note { grid-column: 1 / -1; margin-block-start: 0.5rem }
}
