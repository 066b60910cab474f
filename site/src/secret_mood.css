strong { display: block; font: 700 1.6rem / 1.1 var(--font-heading) }
details { border: 0; margin-bottom: -.6rem; font-size: .9rem }
