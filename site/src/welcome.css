.welcome { padding-block: 1rem .5rem; text-align: center }
.welcome h1 { font-size: clamp(1.9rem, 5vw, 3rem) }
.welcome p { margin-inline: auto; max-width: none; font-size: 1.1rem }

.how-to-play {
  display: grid;
  grid-template-columns: repeat(auto-fit, minmax(14rem, 1fr));
  gap: 1.5rem 2.5rem;
  max-width: none;
  padding: 0;
  list-style: none;
  color: var(--muted-foreground);
}

.how-to-play li { margin: 0; counter-increment: step }
.how-to-play h2 { margin-bottom: .25rem; color: var(--foreground) }
.how-to-play h2::before { content: counter(step, upper-roman) ". "; color: var(--primary-text) }
