@import "stet/look";

@palette { color: #553a8a; gray: warm }

:root {
  --font-heading: "Iowan Old Style", "Palatino Linotype", Palatino, Georgia, "Liberation Serif", serif;
  --desk: light-dark(#f6f2ea, #171519);
  --plum: #2c2046;
  --gold: #e9b949;
  --in-room: light-dark(#ddd3f2, #453768);
}

body { background: var(--desk) }
h1, h2, h3 { font-family: var(--font-heading); letter-spacing: 0 }
h2 { font-size: 1.35rem }

.panel {
  display: grid; grid-template-columns: minmax(0, 1fr); gap: 1rem; align-content: start;
  padding: 1.25rem 1.4rem; border: 1px solid var(--border); border-radius: .8rem; background: var(--card);
}

/* An outcome has the same colour wherever it's shown. */
.carried { --tone: var(--success); --tone-soft: var(--success-soft) }
.lost { --tone: var(--muted-foreground); --tone-soft: var(--secondary) }
.no_quorum { --tone: var(--destructive); --tone-soft: var(--destructive-soft) }
.in_doubt { --tone: var(--warning); --tone-soft: var(--warning-soft) }

.medal {
  display: inline-grid; place-items: center; flex: none; width: 1.65rem; height: 1.65rem; border-radius: 50%;
  border: 1.5px solid var(--tone); background: var(--tone-soft); color: var(--tone); font: 700 .85rem/1 var(--font-sans);
}
