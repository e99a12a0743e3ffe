.small-base { margin-left: 0.08em; color: var(--foreground); font-weight: 400; }
