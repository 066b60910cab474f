.verdict { display: grid; justify-items: center; gap: .75rem; border-color: var(--primary); text-align: center }
.verdict > * { margin: 0 }
.verdict h2 { color: var(--primary-text); font-size: 1.6rem }

blockquote {
  padding: 0;
  border: 0;
  color: var(--foreground);
  font: italic 1.45rem / 1.25 var(--font-heading);
  text-wrap: balance;
}
