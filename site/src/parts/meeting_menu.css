.welcome { margin: .6rem 0 -.6rem; display: flex; flex-wrap: wrap; align-items: center; gap: .5rem 1rem; padding: .6rem .7rem .6rem 1rem; border-radius: .6rem; background: var(--in-room) }
.welcome p { flex: 1 1 20rem; max-width: none; margin: 0 }
