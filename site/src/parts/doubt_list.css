.doubts { position: sticky; top: 1rem; gap: .7rem; padding: 1.1rem; border-top: 3px solid var(--gold) }
.doubts.settled { border-top-color: var(--success-mark) }
h2 { display: flex; align-items: center; gap: .45rem; font-size: 1.2rem }
h2 :global(svg) { color: var(--warning) }
.settled h2 :global(svg) { color: var(--success) }
.groups { display: grid; grid-template-columns: minmax(0, 1fr); gap: .45rem; max-height: calc(100dvh - 8rem); overflow-y: auto }
h3 { margin: .3rem 0 0; color: var(--muted-foreground); font: 600 .8rem/1.3 var(--font-sans) }
ul { display: grid; gap: .45rem; margin: 0; padding: 0; list-style: none }
li { display: grid; justify-items: start; margin: 0; padding: .55rem .7rem; border-radius: .5rem; background: var(--warning-soft) }
p { margin: 0 0 .15rem; line-height: 1.35; overflow-wrap: anywhere }
a { display: flex; align-items: center; gap: .3rem; padding-block: .15rem; font-size: .86rem }
a :global(svg) { flex: none }

@media (max-width: 74rem) {
  .doubts { position: static; order: -1; padding-block: .8rem }
  .groups { max-height: 10.5rem }
  .settled p { display: none }
}
