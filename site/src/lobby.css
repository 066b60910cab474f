.mist {
  display: grid;
  place-content: center;
  justify-items: center;
  gap: .5rem;
  min-height: 30cqw;
  padding: 1.5rem;
  background: radial-gradient(closest-side, #f7f3eaee 35%, #f7f3ea00);
  font: italic 1.25rem var(--font-heading);
  text-align: center;
}

.mist :global(svg) { width: 2.5rem; height: 2.5rem }
.code { font: 700 1.3rem ui-monospace, monospace; color: var(--primary-text); user-select: all }
