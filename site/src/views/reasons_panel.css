section { container-type: inline-size; }
section :global(tr) { --row-background: var(--card); }
section :global(:is(th, td)) { height: auto; padding-block: 0.2rem; font-size: 0.85rem; }
section :global(:is(th, td):not(:first-child)) { padding-left: 0.3rem; }
section :global(:is(th, td):not(:last-child)) { padding-right: 0.1rem; }
section :global(thead :is(th, span)) { height: auto; font-size: 0.75rem; }
section :global(tr > :nth-child(2)) { width: 100%; }

/* The last ticked reason is locked, but it's the one that counts, so its name isn't dimmed. */
label { width: max-content; margin: 0 0 0 0.3rem; color: var(--foreground); font-size: inherit; opacity: 1; }

/* The figures have room for their usual lengths, so the bars stay put under a brush. */
.rate { display: inline-block; min-width: 4.3em; }
.other { display: inline-block; min-width: 7.2em; color: var(--muted-foreground); font-size: 0.78rem; }
.other :global(.same) { padding-inline: 0.25em; }

.count { display: flex; align-items: center; justify-content: end; gap: 0.2rem; width: 100%; min-height: 1.75rem; }
.count:hover .track { background: color-mix(in srgb, var(--basis) 7%, transparent); }
.count b { min-width: 3ch; color: var(--primary-text); text-decoration: underline; text-underline-offset: 3px; text-align: right; }
.track { flex: 1; height: 1.05rem; }
.bar { display: block; min-width: 1px; height: 100%; border-radius: 2px; background: var(--fill); transition: width var(--glide); }

/* With no room beside the figures, a bar runs under its whole row. */
@container (width < 24rem) {
  section :global(tbody tr) { position: relative; }
  section :global(tbody :is(th, td)) { position: static; padding-bottom: 0.8rem; }
  .track { position: absolute; inset: auto calc(50% - 50cqi) 0.35rem; height: 0.4rem; }
}
