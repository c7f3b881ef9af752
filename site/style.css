@import "stet/look";

@palette { color: #553a8a; gray: warm }

:root {
  --font-heading: "Iowan Old Style", "Palatino Linotype", Palatino, Georgia, "Liberation Serif", serif;
  --desk: light-dark(#f6f2ea, #171519);
  --plum: #2c2046;
  --gold: #e9b949;
  --in-room: light-dark(#ddd3f2, #453768);
}

html, body { background: var(--desk) }
h1, h2, h3 { font-family: var(--font-heading); letter-spacing: 0 }
h2 { font-size: 1.35rem }

.panel {
  display: grid; grid-template-columns: minmax(0, 1fr); gap: 1rem; align-content: start;
  padding: 1.25rem 1.4rem; border: 1px solid var(--border); border-radius: .8rem; background: var(--card);
}

/* An outcome has the same colour wherever it's shown. */
.carried { --tone: var(--success); --tone-soft: var(--success-soft) }
.lost { --tone: var(--muted-foreground); --tone-soft: var(--secondary) }
.no_quorum { --tone: var(--destructive); --tone-soft: var(--destructive-soft) }
.in_doubt { --tone: var(--warning); --tone-soft: var(--warning-soft) }

.medal {
  display: inline-grid; place-items: center; flex: none; width: 1.65rem; height: 1.65rem; border-radius: 50%;
  border: 1.5px solid var(--tone); background: var(--tone-soft); color: var(--tone); font: 700 .85rem/1 var(--font-sans);
}

/* A count fits in its tab's padding, or one that came as a field lost the focus would move the tab being pressed. */
[role=tablist] { flex-wrap: wrap; gap: .25rem }
[role=tab] { position: relative; margin-inline: 0; padding-inline: 1.125rem; border-radius: .5rem .5rem 0 0 }
[role=tab]:has(.pending) { padding-inline: .5rem 1.75rem; background: color-mix(in srgb, var(--gold) 15%, transparent) }
[role=tab][aria-selected=true] { background: light-dark(var(--plum), #ddd3f2); color: light-dark(#fff, var(--plum)) }

.entries { display: grid; grid-template-columns: repeat(4, minmax(0, 1fr)); gap: .9rem 1rem; align-items: start }
.entries .half { grid-column: span 2 }
.entries .whole { grid-column: 1 / -1 }
.entry, .entries > label { display: grid; grid-template-columns: minmax(0, 1fr); gap: .3rem }
.entry > button { justify-self: start }
.entries :is(input:not([type=checkbox]), select, textarea) { width: 100%; max-width: none }
input.blank:not(:focus) { color: var(--muted-foreground) }
input:invalid:not(:focus) { border-color: var(--destructive); background-color: var(--destructive-soft) }
.doubted { border-color: var(--warning-mark); box-shadow: inset 4px 0 0 var(--gold) }
.roll .doubted { background-color: var(--warning-soft) }
.notes { color: var(--warning); font-size: .82rem; line-height: 1.3; white-space: normal }
.notes:empty { display: none }
.notes p { margin: .15rem 0 0 }
.worked { margin: 0; padding: .7rem .9rem; border-radius: .5rem; background: var(--selected) }

@media (max-width: 40rem) {
  .panel { padding: 1rem .85rem }
  .entries { grid-template-columns: repeat(2, minmax(0, 1fr)) }
}

.panel > header { display: flex; flex-wrap: wrap; align-items: start; justify-content: space-between; gap: .6rem 1rem }
.roll td { padding-block: .35rem }
.roll { --row-background: var(--card) }
.roll :is(table, tr, th, td) { background: var(--card) }
/* A doubt wraps under its field, and never widens the column. */
.roll .notes { contain: inline-size; min-width: 9rem }
.roll input:not([type]) { width: 100% }
.panel h2 { margin: 0 }

.in_favour { --vote: var(--success) }
.against { --vote: var(--destructive) }
.abstained { --vote: var(--muted-foreground) }

/* A field that a doubt's link leads to should land clear of the window's edge. */
input, select, textarea, [tabindex], button { scroll-margin-block: 6rem }

/* Beside the list of doubts, a table only colours the field. Screen readers still get the words. */
@media (min-width: 74.01rem) {
  .roll .notes { position: absolute; min-width: 0; width: 1px; height: 1px; overflow: hidden; clip-path: inset(50%) }
}

.stamp {
  display: inline-block; padding: .05rem .5rem; border: 1.5px solid var(--tone); border-radius: .3rem; white-space: nowrap;
  background: var(--tone-soft); color: var(--tone); font: 700 .75rem/1.6 var(--font-sans); letter-spacing: .08em; text-transform: uppercase;
}

/* A document looks like paper on the screen, and is all that's printed. */
.paper {
  position: relative; padding: clamp(2.8rem, 6vw, 3.6rem) clamp(1.1rem, 7vw, 5.5rem); border-radius: .2rem;
  background: #fffefb; color: #1c1a17; box-shadow: 0 1px 2px #0002, 0 8px 24px #0001;
  font: 1.05rem/1.45 var(--font-heading); overflow-wrap: anywhere;
}
.paper > header { margin-bottom: 1.4em; padding-bottom: 1em; border-bottom: 3px double #222; text-align: center }
.paper h2 { margin: 0 0 .3em; font-size: 1.6em }
.paper h3 { margin: 1.2em 0 .4em; font-size: 1.2em; break-after: avoid }
.paper p { max-width: none; margin: .35em 0 }
.paper .kind { font-variant: small-caps; letter-spacing: .05em }
.paper blockquote { margin: .5em 0 1em; padding: .2em 0 .2em 1.1em; border-left: 3px solid #553a8a; color: inherit; font-size: 1.08em; white-space: pre-line }
.paper ol { margin: 0 0 1.1em; padding-left: 1.5em }
.paper ol li { margin: .4em 0 }

@media print {
  @page { margin: 18mm 20mm }
  html, body { background: none }
  .screen-only, [role=tablist] { display: none !important }
  .paper { padding: 0; background: none; box-shadow: none; font-size: 11pt }
  .paper + .paper { break-before: page }
}
