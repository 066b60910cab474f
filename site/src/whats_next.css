#whats-next p { max-width: none }
#whats-next h2 { color: var(--primary-text); font-size: 1.6rem }

/* A button may have a long name in it. */
#whats-next :global(button) { max-width: 100%; height: auto; white-space: normal; overflow-wrap: anywhere }
