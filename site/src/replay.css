.controls { display: grid; grid-template-columns: 6.5rem 1fr auto; align-items: center; gap: .5rem 1rem }
.controls input { grid-column: 1 / -1; width: 100% }
#caption { margin: 0; font: italic 1.15rem var(--font-heading) }
