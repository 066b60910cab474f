.person { align-items: center }
.person > :global(*) { align-self: center }
