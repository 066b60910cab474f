.face {
  display: flex;
  flex-wrap: wrap;
  justify-content: center;
  gap: .15em .1em;
  font-size: clamp(1rem, 3.1cqw, 1.7rem);
  line-height: 1.3;
}

.word {
  padding: .28em .25em;
  border-radius: .25em;
  transition: color .9s, text-shadow .9s, filter .9s, background-color .2s;
}

.gone {
  color: transparent;
  text-shadow: 0 0 .22em #4a3d2c66;
  filter: blur(2px);
  user-select: none;
}

@media (prefers-reduced-motion: reduce) {
  .word { transition: none }
}
