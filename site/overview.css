/* The first screen. */
.tally { margin-block-end: 1.5rem }
.tally .counted dd { color: var(--tone) }
.tally > :not(.counted) dd { color: var(--muted-foreground) }
p.legend { flex-wrap: nowrap; align-items: center; gap: 0.375rem }
.welcome { max-width: 36rem }

.drain-cards { display: grid; grid-template-columns: repeat(auto-fill, minmax(min(19rem, 100%), 1fr)); gap: 1rem; padding: 0; list-style: none }
.drain-card { position: relative; display: flex; flex-direction: column; gap: 0.625rem; margin: 0; overflow-wrap: anywhere }
.drain-card.outside { border-color: var(--tone); box-shadow: inset 0 3px var(--tone) }
.drain-card:hover { background: var(--muted) }
.drain-card h2 a { color: inherit; text-decoration: none }
.drain-card h2 a::after { content: ""; position: absolute; inset: 0 } /* The whole card is the link. */
.drain-card .support a { position: relative } /* This one lies over it. */
.drain-card :is(h2, p) { margin: 0 }
.drain-card footer { display: flex; justify-content: space-between; margin-block-start: auto; font-size: 0.8125rem }
.watch-note { font-size: 0.875rem }

.small-plot { display: flex; flex: 1 0 auto; flex-direction: column; margin: 0 }
.thumbnail { width: 100%; flex: 1 0 7rem; min-height: 0; margin-block: 0.5rem; overflow: visible; border-block-end: 1px solid var(--border); border-left: 1px solid var(--border) }
.speck { fill: var(--chart-1); opacity: 0.6 }
.speck.left-out { fill: var(--chart-4) }
