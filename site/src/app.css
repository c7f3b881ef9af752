.page { --gutter: max(1rem, 50vw - 41rem, 2vw) }
main { display: grid; grid-template-columns: minmax(0, 1fr); gap: 1rem; padding: .4rem var(--gutter) 4rem }

.masthead { display: flex; flex-wrap: wrap; align-items: center; gap: .6rem 1.1rem; padding: 1rem var(--gutter); background: var(--plum); color: #fff }
.masthead .row { --secondary: #ffffff1f; --accent: #ffffff30; --popover: #3a2c59; --border: #ffffff26; --gap: .3rem }
.masthead hgroup { flex: 1 1 14rem; min-width: 0; display: grid; gap: 0 }
.masthead h1 { font-size: clamp(1.25rem, 3.4vw, 1.75rem); line-height: 1.2; overflow-wrap: anywhere }
.masthead p { margin: 0; color: #cfc5e6; font-size: .9rem }
.masthead .eyebrow { color: var(--gold); font-size: .72rem; font-weight: 600; letter-spacing: .12em; text-transform: uppercase }

.part { display: grid; grid-template-columns: minmax(0, 1fr); gap: 1rem; margin: 0; padding: 0 }
.onward { justify-self: end }
.workspace { display: grid; grid-template-columns: minmax(0, 1fr) 18rem; gap: 1rem; align-items: start }
.pending { position: absolute; top: calc(50% - .55rem); inset-inline-end: .9rem; translate: 50%; min-width: 1.1rem; padding: 0 .2rem; border-radius: 1rem; background: var(--gold); color: #2b1d00; font-size: .75rem; font-weight: 700; line-height: 1.1rem; text-align: center }

@media (max-width: 74rem) {
  .workspace { grid-template-columns: minmax(0, 1fr) }
}

@media print {
  main, .workspace, .part { display: block; padding: 0 }
  .masthead { display: none }
}
