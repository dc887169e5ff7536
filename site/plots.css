/* The plots, whose markup is in src/plot_parts.stet. */
.plot { display: grid; gap: 0.75rem; margin: 0; --plot-height: 29rem }
.plot > svg { width: calc(100% - 3.75rem); height: var(--plot-height); margin: 0 1rem 1rem 2.75rem; overflow: visible; direction: ltr }
.axis-title { font-size: 0.8125rem; color: var(--muted-foreground) }
.axis-title.under { text-align: center }
.plot .grid { stroke: var(--border); shape-rendering: crispEdges }
.tick { font-size: 0.75rem; fill: var(--muted-foreground); font-variant-numeric: tabular-nums }
.tick.up { text-anchor: end; dominant-baseline: middle }
.tick.across { text-anchor: middle }

/* Each mark sets --fill and --edge, which its swatch in the legend shares. */
.band { --fill: color-mix(in oklab, var(--chart-1) 22%, transparent); --edge: color-mix(in oklab, var(--chart-1) 45%, transparent) }
.nearby { --fill: color-mix(in oklab, var(--foreground) 7%, transparent); --edge: transparent }
.baseline-days { --fill: color-mix(in oklab, var(--success) 12%, transparent); --edge: color-mix(in oklab, var(--success) 45%, transparent) }
.dot.accepted { --fill: color-mix(in oklab, var(--chart-1) 70%, var(--background)); --edge: var(--background) }
.dot.left-out { --fill: var(--chart-4); --edge: var(--background) }
.dot.peer { --fill: var(--foreground) }
.dot.concern { --fill: var(--destructive); --edge: var(--background) }
.dot.waiting { --fill: var(--background); --edge: var(--foreground) }
.dot.by-standing { --fill: var(--tone); --edge: transparent }
.dot.by-standing.within { --fill: var(--chart-1) }
.dot.by-standing.no_comparison { --fill: var(--background); --edge: var(--tone) }
.ring { --fill: none; --edge: var(--warning) }
.later { opacity: 0.3 }

svg :is(.band, .nearby, .baseline-days, .dot, .ring) { fill: var(--fill); stroke: var(--edge); vector-effect: non-scaling-stroke }
svg .dot { cursor: pointer }
svg .dot:hover { stroke: var(--foreground); stroke-width: 3 }
.band-bars { stroke: var(--chart-1); stroke-width: 5; stroke-linecap: round; opacity: 0.25; vector-effect: non-scaling-stroke }
.water { fill: var(--chart-1); opacity: 0.3 }
.flow-plot { --plot-height: 12rem }
.lake-plot { --plot-height: 9rem; margin-block-start: 1rem }
.marker, .ordinary { pointer-events: none }
.marker .halo { fill: var(--tone); opacity: 0.2 }
.marker .core { fill: var(--tone); stroke: var(--background); stroke-width: 2 }
.marker.hanging .halo { stroke: var(--warning); opacity: 1; fill-opacity: 0.2 }
.ordinary { stroke: var(--tone); stroke-width: 1.5; stroke-dasharray: 5 4 }

.legend { margin-block-start: 0.75rem; display: flex; flex-wrap: wrap; gap: 0.25rem 1rem; padding: 0; list-style: none; font-size: 0.8125rem; color: var(--muted-foreground) }
.legend li { display: flex; align-items: center; gap: 0.375rem; margin: 0 }
.swatch { width: 1rem; height: 0.75rem; background: var(--fill); border: 1px solid var(--edge) }
.swatch.ring { width: 0.75rem; border-radius: 50% }
.swatch.dot { width: 0.625rem; height: 0.625rem; border-radius: 50% }

@media (width < 48rem) { .level-plot { --plot-height: 16rem } }
