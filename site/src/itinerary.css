.itinerary { display: grid; gap: 0.35rem; margin: 0; padding: 0; list-style: none }
li { display: grid; grid-template-columns: auto minmax(0, 1fr) auto; align-items: center; gap: 0.2rem 0.6rem; margin: 0; max-width: none; padding: 0.6rem 0.75rem; border-radius: var(--radius) }

/* The cost is beside the first line only, so that the dates have a phone's whole width. */
li > div { display: contents }
li > div > * { grid-column: 2 / -1; justify-self: start; overflow-wrap: anywhere }
li > div > :first-child { grid-column: 2 }
.cost { grid-area: 1 / 3; font-variant-numeric: tabular-nums; white-space: nowrap }

strong { font-family: var(--font-heading); font-size: 1.15rem }
.stay { box-shadow: inset 0 0 0 1px var(--border) }
.no-grass { background: var(--straw) }
.move { padding-block: 0.3rem; font-size: 0.9rem; color: var(--muted-foreground) }
