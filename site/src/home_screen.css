.open-game { display: grid; justify-items: start; gap: .25rem }
.open-game h2 { margin: 0 }
.open-game .badge { margin-top: .5rem; white-space: normal }
.open-game:has(.primary) { border-color: var(--primary) }
