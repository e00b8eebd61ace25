.timeline { display: grid; gap: 0.25rem; margin: 0 }
.track { position: relative; height: 2.25rem; border-radius: 0.4rem; background: var(--straw); overflow: hidden }
.band { position: absolute; inset-block: 0; min-width: 3px; box-shadow: 1px 0 var(--card) }
.band:focus-visible { outline: 3px solid var(--foreground); outline-offset: -3px }
.taken { background: repeating-linear-gradient(135deg, #8a8075 0 5px, #a39a8f 5px 10px) }
.elsewhere { background: #5d86a3 }
.agreed { background: var(--grass) }
.proposed { background: repeating-linear-gradient(135deg, #c2602f 0 5px, #d98450 5px 10px) }
.band.proposed { inset-block: 22%; border-radius: 0.25rem; box-shadow: none }
.requested { background: light-dark(#a8431f, #d98450) }
.planned { background: light-dark(#456c88, #8fb3cc) }
.bare { background: repeating-linear-gradient(135deg, var(--straw) 0 5px, #a39a8f 5px 7px) }
.band:has(> span) { container-type: inline-size; box-shadow: inset 1px 0 var(--card), inset -1px 0 var(--card) }
.band > span { display: block; margin-inline: 0.35rem; overflow: hidden; text-overflow: ellipsis; white-space: nowrap; font-size: 0.8rem; line-height: 2.25rem; color: var(--card) }
@container (width < 2.5rem) { .band > span { display: none } }
.months { position: relative; height: 1.3rem; font-size: 0.8rem; color: var(--muted-foreground) }
.months span { position: absolute; padding-inline-start: 0.3rem; border-inline-start: 1px solid; white-space: nowrap }
figcaption { display: flex; flex-wrap: wrap; gap: 0.25rem 1rem; font-size: 0.85rem; color: var(--muted-foreground) }
figcaption > :first-child { margin-inline-end: auto }
.legend { display: inline-flex; align-items: center; gap: 0.35rem }
.legend i { width: 0.8rem; height: 0.8rem; border-radius: 0.2rem }
