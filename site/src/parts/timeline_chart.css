.timeline { margin: 0; --name-width: 10.5rem; --least-column: 2rem; print-color-adjust: exact }
.scroller { overflow-x: auto }
.lanes { min-width: calc(var(--name-width) + var(--columns) * var(--least-column)) }
.lane { display: grid; grid-template-columns: var(--name-width) 1fr; align-items: center }
.who { position: sticky; left: 0; z-index: 1; align-self: stretch; align-content: center; background: var(--card); padding-right: .75rem; overflow: hidden; text-overflow: ellipsis; white-space: nowrap; font-size: .9rem }
.track { position: relative; height: 1.9rem }
.track > * { position: absolute }

.heads .track { height: 3rem }
.heads .who { font-size: .8rem }
.head { translate: -50% 0; display: grid; justify-items: center; line-height: 1.4 }
.head small { color: var(--muted-foreground); font-size: .72rem }

.person .track { background: linear-gradient(var(--border), var(--border)) center / 100% 1px no-repeat }
.stretch { top: .35rem; bottom: .35rem; border-radius: 1rem; background: var(--in-room) }
.former .who { color: var(--muted-foreground) }
.former .stretch { background: repeating-linear-gradient(135deg, var(--accent) 0 4px, var(--card) 4px 7px) }
.crossing {
  inset-block: 0; width: 1.2rem; translate: -50% 0; display: grid; place-items: center;
  background: linear-gradient(var(--input), var(--input)) center / 1px 100% no-repeat;
}

/* Each standing has a shape of its own, so that the chart can be read without its colours. */
.mark { display: inline-grid; place-items: center; width: .85rem; height: .85rem; border-radius: 50%; background: var(--card) }
.mark.counts { background: var(--primary-text); box-shadow: 0 0 0 2px var(--card) }
.mark.absent { border: 1.5px solid var(--input) }
.mark.interested { width: .75rem; height: .75rem; border-radius: 2px; rotate: 45deg; background: var(--destructive) }
.mark.out_of_office { color: var(--muted-foreground) }
.mark.out_of_office::before { content: "×"; font: 700 1.05rem/.8rem var(--font-sans) }
.mark.uncertain { width: 1.1rem; height: 1.1rem; background: var(--gold); color: #2b1d00 }
.mark.uncertain::before { content: "?"; font: 700 .8rem/1 var(--font-sans) }

.totals { margin-top: .3rem; border-top: 1px solid var(--border); padding-top: .3rem; font-weight: 600 }
.totals .muted { font-weight: 400; white-space: nowrap }
.total { translate: -50% 0; padding: 0 .45rem; border-radius: .4rem; font: 700 1.1rem/1.9rem var(--font-heading) }
.total.short { background: var(--destructive-soft); color: var(--destructive) }
.needs .track { height: 1.5rem }
.need { translate: -50% 0; line-height: 1.5rem }

figcaption { display: flex; flex-wrap: wrap; gap: .3rem 1.1rem; margin-top: .8rem; color: var(--muted-foreground); font-size: .8rem }
figcaption span { display: inline-flex; align-items: center; gap: .4rem }
.swatch { width: 1.6rem; height: .8rem; border-radius: 1rem; background: var(--in-room) }

@media (max-width: 40rem) {
  .timeline { --name-width: 6.6rem; --least-column: 1.1rem }
  .who { font-size: .78rem; padding-right: .3rem }
  .heads .who { visibility: hidden }
  .totals .who { white-space: normal }
  .head small { display: none }
  .head .medal { scale: .8 }
  .heads .track { height: 1.9rem }
}

@media print {
  .lanes { min-width: 0 }
  .scroller { overflow: visible }
}
