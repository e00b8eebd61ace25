@import "stet/look";

/* Red earth for what can be pressed, and green for grass. */
@palette { color: #a8431f; gray: warm }

:root {
  --font-heading: "Iowan Old Style", Charter, "Bitstream Charter", Georgia, serif;
  --font-size: 16px;
  --straw: light-dark(#efe4c4, #3d3626);
  --grass: light-dark(#5b7a2b, #9dbb61);
}

.brand { font-family: var(--font-heading); font-size: 1.15rem; white-space: nowrap }
.shell nav .badge { background: var(--primary); color: var(--primary-foreground); border-radius: 1rem }
.account-link { color: inherit; text-decoration: none; --gap: 0.5rem }
h1, h2, dd { overflow-wrap: anywhere }

/* Cards and facts */
.cards { display: grid; gap: 1rem; grid-template-columns: repeat(auto-fill, minmax(min(20rem, 100%), 1fr)) }
.cards > .card { display: flex; flex-direction: column }
.cards > .card > footer.row { margin-block-start: auto }
.beside { display: grid; gap: 1.5rem; grid-template-columns: minmax(0, 5fr) minmax(0, 3fr); align-items: start }
.beside form { max-width: none }
.typed { white-space: pre-line; overflow-wrap: anywhere }
.figure { font-family: var(--font-heading); font-size: 1.3rem }
.empty > .row { margin-block-start: 0.75rem }
.card-title { margin: 0; display: flex; justify-content: space-between; align-items: start; gap: 1rem }
.facts { display: grid; gap: 0.4rem; margin: 0 }
.facts > div { display: flex; align-items: baseline; justify-content: space-between; gap: 1rem }
.card > footer.row { justify-content: start; margin: 0; padding-block-start: 0 }
p.alert { max-width: none }
.card > footer:empty { display: none }
.facts dt { color: var(--muted-foreground); font-weight: 400 }
.facts dd { margin: 0; text-align: end; font-variant-numeric: tabular-nums }

@media (max-width: 56rem) {
  .beside { grid-template-columns: minmax(0, 1fr) }
}

/* The board */
.search { display: grid; gap: 1rem; grid-template-columns: 1.4fr 1fr 1fr; align-items: start }
.two-lines { display: grid; gap: 0.2rem; padding-block: 0.5rem }
.two-lines > p { margin: 0 }
.two-lines.feed { padding: 0; gap: 0.4rem }
.two-lines.alert { padding: 0.6rem 0.8rem }
.two-lines small { color: var(--muted-foreground) }
.until strong, .per-day strong { font-family: var(--font-heading); font-size: 1.2rem }
.until small { white-space: normal }
.length { min-width: 9rem; text-align: start }
.per-day { justify-items: end }
.quote { display: inline-grid; gap: 0.2rem; justify-self: start }
.quote .input { width: 8.5rem }
.quote input { text-align: end; min-width: 0 }
.gauge { display: flex; height: 0.55rem; border-radius: 1rem; background: var(--muted); overflow: hidden }
.gauge > div { background: var(--grass); border-radius: inherit }

/* On a tablet, the cost of a day matters more than the column that leads up to it. */
@media (48rem < width < 62rem) {
  .board :is(th, td):nth-child(4), .account-link > .wide-only, .shell nav a > svg { display: none }
  .quote .input { width: 7.5rem }
  .length { min-width: 6rem; white-space: normal }
  .per-day small { white-space: normal }
}

@media (width <= 48rem) {
  .search { grid-template-columns: 1fr 1fr }
  .search > :first-child { grid-column: 1 / -1 }
  .board .two-lines { padding-block: 0 0.4rem }
  .per-day { justify-items: start }
}

/* Stays */
main.flow > section { border: 0; padding-block-start: 0 }
.stay-list { padding-block: 0.25rem }
.stay-list li { position: relative; padding-block: 0.8rem }
.stay-list li small { white-space: normal; overflow-wrap: anywhere }
.stay-list a { color: inherit; text-decoration: none }
.stay-list a::after { content: ""; position: absolute; inset: 0 }
.stay-list li:hover a { color: var(--primary-text); text-decoration: underline }
.has-grass { display: flex; gap: 0.5rem; align-items: center; color: var(--grass); font-weight: 600; text-decoration: none }
.badges { --gap: 0.4rem }
.proposal { border-color: var(--primary); border-inline-start-width: 4px }
.legs { display: grid; gap: 0.9rem; margin: 0; padding: 0; list-style: none }
.legs li { display: grid; gap: 0.15rem; margin: 0 }
.legs strong { font-family: var(--font-heading); font-size: 1.25rem }

/* Seasons */
.season-form { max-width: 56rem }
.season-form fieldset { min-width: 0 }
.quote-row { display: grid; grid-template-columns: minmax(0, 1fr) auto; align-items: center; gap: 0.75rem; overflow-wrap: anywhere }
.uncounted, .request-plan p { margin: 0 }
.tick { display: flex; align-items: center; gap: 0.75rem }

/* Forms */
.short-form { max-width: 28rem }
.long-form { max-width: 44rem }
.tally { padding: 0.75rem 1rem; border-radius: var(--radius); background: var(--muted) }
.field { display: grid; gap: 0.3rem; align-content: start }
.field-row { display: grid; gap: 1rem; align-items: start; grid-template-columns: repeat(auto-fit, minmax(9rem, 1fr)) }

/* Signing in */
.sign-in { width: 100%; max-width: 24rem; margin-inline: auto }
.signed-out { visibility: hidden }
.sign-in-again { width: 26rem; border: 0; background: none; box-shadow: none }
.sign-in-again[open] { display: grid; gap: 1rem }
.sign-in-again > .row { order: -1 }
.sign-in-again::backdrop { background: var(--background) }
fieldset[name=code] { display: contents }
