.outcomes { display: grid; grid-template-columns: repeat(auto-fill, minmax(min(22rem, 100%), 1fr)); gap: 1.4rem 1.5rem; margin: 0; padding: 0; list-style: none }
li { display: grid; grid-template-columns: min(9.5rem, 42%) minmax(0, 1fr); gap: 1rem; align-items: center; margin: 0 }
h3 { margin: 0 0 .4rem; font-size: 1.15rem; line-height: 1.2 }
h3 button { color: inherit; font: inherit; text-align: start; white-space: normal; overflow-wrap: anywhere }
li p { margin: .4rem 0 0; color: var(--muted-foreground); line-height: 1.35 }
