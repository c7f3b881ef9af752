.damaged { display: flex; flex-wrap: wrap; align-items: center; gap: .5rem; margin: .6rem 0 -.6rem }
p { flex: 1 1 20rem; max-width: none; margin: 0 }
