.reading { display: grid; grid-template-columns: minmax(0, 1fr) 31rem; gap: 1.5rem; align-items: start }
@media (max-width: 60rem) {
  .reading { grid-template-columns: minmax(0, 1fr) }
}

.remnant { display: grid; align-content: center; min-height: 52cqw; font-size: 6.5cqw; word-spacing: .67em }
.word { display: inline-block; margin-block: .2em; vertical-align: top }
#spelled { max-width: none; font: italic 1.45rem / 1.25 var(--font-heading); text-align: center }

.moods { display: grid; grid-template-columns: 1fr 1fr; gap: .5rem }
.moods button { display: flex; align-items: center; justify-content: start; gap: .6rem; padding: .5rem; border: 1px solid var(--border); border-radius: var(--radius); line-height: 1.25 }
.moods button:hover { background: var(--muted) }
.moods button[aria-pressed=true] { border-color: var(--primary); box-shadow: 0 0 0 1px var(--primary); background: var(--muted) }
.moods strong { display: block }
@media (max-width: 30rem) {
  .moods { grid-template-columns: repeat(3, 1fr) }
  .moods button { flex-direction: column; gap: .25rem; padding-inline: 0; font-size: .85rem }
}

@media (prefers-reduced-motion: no-preference) {
  .word { animation: emerge 1s backwards }
}

@keyframes emerge {
  from { opacity: 0; filter: blur(8px) }
}
