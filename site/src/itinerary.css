.itinerary { display: grid; gap: 0.35rem; margin: 0; padding: 0; list-style: none }
li { display: grid; grid-template-columns: auto minmax(0, 1fr) auto; align-items: start; gap: 0.6rem; margin: 0; max-width: none; padding: 0.6rem 0.75rem; border-radius: var(--radius) }
li > div { display: grid; gap: 0.2rem; justify-items: start; overflow-wrap: anywhere }
li > :first-child { margin-block-start: 0.25rem }
strong { font-family: var(--font-heading); font-size: 1.15rem }
.stay { box-shadow: inset 0 0 0 1px var(--border) }
.no-grass { background: var(--straw) }
.move { padding-block: 0.3rem; font-size: 0.9rem; color: var(--muted-foreground) }
.cost { font-variant-numeric: tabular-nums; white-space: nowrap }
