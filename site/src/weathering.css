.reads { display: flex; flex-wrap: wrap; align-items: center; justify-content: end; gap: .75rem 1.5rem }
.reads > div { flex: 1 1 18rem }
.reads p { max-width: none; font: italic 1.1rem / 1.4 var(--font-heading) }

/* The button for a chosen word stays in reach, however tall the rock is. */
.pinned { position: sticky; bottom: .5rem; border-color: var(--primary); box-shadow: 0 4px 20px #0003 }
@media (max-width: 40rem) {
  .pinned { justify-content: center; padding: .6rem }
  .pinned > div { display: none }
}

#last-round { padding: 0; list-style: none; color: var(--muted-foreground) }
#last-round li:first-child { color: var(--foreground) }
