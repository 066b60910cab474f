.remnant { text-wrap: balance }
.caption { display: flex; align-items: center; gap: .75rem; margin-top: .75rem; line-height: 1.3 }
.caption strong { display: block }
