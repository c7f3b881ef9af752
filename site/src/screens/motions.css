.agenda { display: grid; grid-template-columns: repeat(auto-fill, minmax(15rem, 1fr)); gap: .4rem }
.agenda :global(li:has([aria-pressed=true])) { border-color: var(--primary-text); background: var(--selected) }
.item { display: flex; align-items: center; justify-content: start; gap: .6rem; flex: 1; width: 100%; min-width: 0; padding-inline: 0; background: none; text-align: start }
.agenda :global(li > *:not(button)) { min-width: 0 }
.item > span { display: grid; grid-template-columns: minmax(0, 1fr); min-width: 0; line-height: 1.3 }
.item .title { overflow: hidden; text-overflow: ellipsis; white-space: nowrap; font-weight: 600 }
.item small { color: var(--tone) }
.naming { padding-top: 2rem }
.wording { min-height: 4rem; font: 1.05rem/1.45 var(--font-heading) }

.panel.workings { grid-template-columns: 12rem minmax(0, 1fr); gap: 1.6rem; align-items: center }
.workings h2 { color: var(--tone); font-size: 1.6rem }
.workings .stack { --gap: .6rem; align-items: start; justify-items: start }
.workings p { margin: 0 }

@media (max-width: 40rem) {
  .naming { padding-top: 0 }
  .panel.workings { grid-template-columns: minmax(0, 1fr) }
  .workings :global(.round) { max-width: 12rem; margin-inline: auto }
}
