.who { display: grid; max-width: 17rem; line-height: 1.3 }
.interest { display: flex; align-items: center; gap: .5rem; min-height: 2rem }
.interest input[type=checkbox] { flex: none }
.vote { flex-wrap: nowrap }
.vote.doubted { box-shadow: 0 0 0 1px var(--warning-mark) }
.vote:focus { outline: 2px solid var(--ring); outline-offset: 2px }
.vote [aria-pressed=true] { background: var(--vote); color: var(--card) }
p { margin: 0 }

@media (min-width: 60rem) {
  .interest { min-width: 19rem }
}
