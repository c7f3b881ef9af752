.paper { font-size: 1rem }
.paper :global(.roll), .chart { font: .85rem/1.35 var(--font-sans) }
.paper :global(.roll) { --card: transparent }
.chart { --card: #fffefb; margin: 1.4em 0; break-inside: avoid }
.minute { margin-top: 1.4em; border-top: 1px solid #ccc; break-inside: avoid }
.minute .stamp { vertical-align: .2em }
.query { padding: .3em .7em; border-left: 3px solid var(--warning-mark); background: var(--warning-soft) }
