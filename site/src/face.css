.lines { text-align: center }

.face {
  word-spacing: -.23em;  /* Each word's padding stands in for most of the space. */
  font-size: clamp(1rem, 3.1cqw, 1.7rem);
  line-height: 1.3;
}

.word {
  display: inline-block;
  margin-block: .075em;
  vertical-align: top;
  word-spacing: normal;
  min-width: 1.5rem;
  text-align: center;
  padding: .28em .25em;
  border-radius: .25em;
  transition: color .9s, text-shadow .9s, filter .9s, background-color .2s;
}

button.word { color: inherit; font: inherit; letter-spacing: inherit; text-shadow: inherit; text-transform: inherit; opacity: 1 }
button.word:enabled:hover { background: #fff5 }
button.word:focus-visible { outline: 2px solid var(--chisel) }
button.word:enabled[aria-pressed=true] { background: #fff9; color: #8c3a16; text-decoration: line-through }

.word.gone {
  color: transparent;
  text-shadow: 0 0 .22em #4a3d2c66;
  filter: blur(2px);
  user-select: none;
}

@media (prefers-reduced-motion: reduce) {
  .word { transition: none }
}
