div :global(tr.total :is(td, .zero)) { font-weight: 650; }
div :global(tr.total td) { border-top: 2px solid var(--muted-foreground); }

/* Fourteen columns only fit a laptop if they're close together, and their headings wrap. */
@media (width <= 96rem) {
  div :global(:is(th, td):first-child) { min-width: 6rem; }
  div :global(:is(th, td):not(:first-child)) { padding-left: 0.5rem; }
  div :global(:is(th, td):not(:last-child)) { padding-right: 0.4rem; }
  div :global(thead :is(th, button, span)) { font-size: 0.74rem; line-height: 1.2; white-space: normal; }
  div :global(thead :is(th, button)) { height: auto; padding-block: 0.2rem; }

  /* The room for a sorting arrow is gap enough. */
  div :global(thead th:not(:first-child):has(button)) { padding-left: 0; }
  div :global(thead button) { text-align: inherit; }
}
