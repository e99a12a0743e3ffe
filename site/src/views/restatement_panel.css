.cause small { white-space: nowrap; }
section :global(tr:has(b)) { font-weight: 650; }
section :global(tr:has(.shown)) { --row-background: var(--selected); }
