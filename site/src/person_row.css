.person { flex-wrap: nowrap; align-items: center; gap: .5rem }
.person > :global(*) { flex: none; align-self: center; margin: 0 }
.person > div { flex: 1 1 0; min-width: 0; line-height: 1.25 }
