.round { display: block; width: 100%; height: auto; text-anchor: middle }
.top { fill: var(--tone-soft); stroke: var(--tone); stroke-width: 1.5 }
.figure { fill: var(--tone); font: 700 44px var(--font-heading) }
.caption { fill: var(--tone); font-size: 14px }

.chair circle { fill: var(--card); stroke: var(--input); stroke-width: 1.2; stroke-dasharray: 3 3; transition: fill .2s }
.chair text { fill: var(--muted-foreground); font-size: 13px; font-weight: 600 }
.chair.counts circle { fill: var(--vote, var(--primary-text)); stroke: none }
.chair.counts text { fill: var(--card) }
.chair.interested circle { stroke: var(--destructive) }
.chair.interested text { fill: var(--destructive) }
.chair.out_of_office text { text-decoration: line-through }
.chair.uncertain circle { fill: var(--gold); stroke: none }
.chair.uncertain text { fill: #2b1d00 }

.key { display: flex; flex-wrap: wrap; gap: .3rem 1.1rem; margin: 0; color: var(--muted-foreground); font-size: .8rem }
.key span { display: inline-flex; align-items: center; gap: .4rem }
.key i { width: .85rem; height: .85rem; border-radius: 50%; background: var(--vote, var(--primary-text)) }
.key .vacant { border: 1px dashed var(--input); background: none }
