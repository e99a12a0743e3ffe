dl { display: grid; grid-template-columns: repeat(6, 1fr); gap: 0.75rem 0; margin: 0; }
div { padding-inline: 1rem 0.25rem; border-left: 1px solid var(--border); }
dd { margin: 0; }

dt {
  width: fit-content;
  color: var(--muted-foreground);
  font-size: 0.8rem;
  text-decoration: underline dotted var(--input);
  text-underline-offset: 3px;
  cursor: help;
}

.figure { font-size: clamp(1.1rem, 1.6vw, 1.5rem); font-weight: 650; letter-spacing: -0.02em; }
.other { color: var(--muted-foreground); font-size: 0.75rem; }

#summary-note { margin-block: -0.5rem; border: none; }

@media (width <= 62rem) { dl { grid-template-columns: repeat(3, 1fr); } }
@media (width <= 40rem) { dl { grid-template-columns: repeat(2, 1fr); } }
