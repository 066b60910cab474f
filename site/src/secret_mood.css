.card { --gap: .6rem }
strong { display: block; font: 700 1.6rem / 1.1 var(--font-heading) }
details { font-size: .9rem }
