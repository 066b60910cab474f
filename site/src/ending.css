.verdict { display: grid; justify-items: center; gap: .5rem; border-color: var(--primary); text-align: center }
.verdict h2 { color: var(--primary-text); font-size: 1.6rem }

blockquote {
  margin-bottom: .5rem;
  padding: 0;
  border: 0;
  color: var(--foreground);
  font: italic 1.45rem / 1.25 var(--font-heading);
  text-wrap: balance;
}
