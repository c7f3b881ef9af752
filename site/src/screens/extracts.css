.withheld { display: grid; gap: .5rem; margin: 0; padding: 0; list-style: none }
.withheld li { display: grid; grid-template-columns: 6.4rem minmax(0, 1fr); gap: .7rem; align-items: baseline; margin: 0 }
.withheld .stamp { text-align: center }
.why { display: flex; flex-wrap: wrap; align-items: baseline; column-gap: .7rem }
.withheld button { flex: 0 1 auto; max-width: 100%; white-space: normal; text-align: start }

.copy { position: absolute; top: .6rem; right: .6rem; font-family: var(--font-sans) }
.signing { break-inside: avoid }
.subject { margin-bottom: .6em; padding-top: .5em; border-top: 1px solid #ccc; font-size: .92em }
.signature { display: grid; grid-template-columns: minmax(0, 1fr) 24%; gap: 2rem; margin-top: 3.2em; font-size: .92em }
.signature div { padding-top: .2rem; border-top: 1px solid #222 }
footer { margin-top: 1.6em; color: #555; font: .75rem var(--font-sans) }
