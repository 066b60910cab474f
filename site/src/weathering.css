.reads { display: flex; flex-wrap: wrap; align-items: center; justify-content: end; gap: .75rem 1.5rem }
.reads > div { flex: 1 1 18rem }
.reads p { max-width: none; font: italic 1.1rem / 1.4 var(--font-heading) }
.reads button { max-width: 100%; height: auto; white-space: normal }

/* The button for a chosen word stays in reach, however tall the rock is. */
.pinned { position: sticky; bottom: .5rem; border-color: var(--primary); box-shadow: 0 4px 20px #0003 }
@media (max-width: 40rem) {
  .pinned { justify-content: center; padding: .6rem }
  .pinned > div { display: none }
}

/* Where that card would be in the way, the button floats by itself. */
button[data-perch] { position: fixed; z-index: 50; inset-inline: 1rem; width: fit-content; margin-inline: auto; box-shadow: 0 0 0 .4rem var(--card), 0 4px 20px .4rem #0005 }
button[data-perch=top] { top: 1rem }
button[data-perch=middle] { top: 50%; translate: 0 -50% }
button[data-perch=foot] { bottom: 1rem }

#last-round { padding: 0; list-style: none; color: var(--muted-foreground) }
#last-round li:first-child { color: var(--foreground) }
