.breaks { display: grid; justify-items: start; gap: .25rem }
.break { display: flex; flex-wrap: wrap; align-items: center; gap: .3rem }
.breaks > button { color: var(--muted-foreground) }

@media (min-width: 60rem) {
  .break { flex-wrap: nowrap }
}
