.cause { display: flex; align-items: center; gap: 0.5rem; min-width: 9rem; }
.cause small { white-space: nowrap; }
section :global(tr:has(b)) { font-weight: 650; }
section :global(tr:has(.shown)) { --row-background: var(--selected); }
