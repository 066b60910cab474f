.tiles { display: grid; grid-template-columns: repeat(auto-fill, minmax(min(18rem, 100%), 1fr)); gap: 1.5rem }
.tiles > a { color: inherit; text-decoration: none; transition: translate .15s }
.tiles > a:hover { translate: 0 -2px }

.open-game { display: grid; justify-items: start; gap: .25rem }
.open-game h2 { margin: 0 }
.open-game .badge { margin-top: .5rem; white-space: normal }
.open-game:has(.primary) { border-color: var(--primary) }

.remnant { text-wrap: balance }
.caption { display: flex; align-items: center; gap: .75rem; margin-top: .75rem; line-height: 1.3 }
.caption strong { display: block }
