.toolbar {
  position: sticky;
  top: 0;
  z-index: 5;
  outline: none;
  display: flex;
  flex-wrap: wrap;
  align-items: center;
  gap: 0.4rem 0.75rem;
  padding: 0.45rem 0.6rem;
  border: 1px solid var(--border);
  border-radius: 12px;
  background: var(--card);
  box-shadow: 0 2px 10px rgb(0 0 0 / 5%);
}

.restate {
  margin-left: auto;
  padding: 0.4rem 0.8rem;
  border-radius: 999px;
  background: var(--selected);
  color: var(--primary-text);
  font-weight: 600;
  cursor: pointer;
}

.finder { width: 10rem; }
.finder :global(input) { width: 100%; }
nav { display: flex; flex-wrap: wrap; align-items: center; color: var(--muted-foreground); }
nav button { padding-inline: 0.4rem; font-size: 0.9rem; }
nav [aria-current] { color: var(--foreground); font-weight: 700; }
@media (forced-colors: active) { nav [aria-current] { color: HighlightText; } }

/* Its width doesn't depend on its words, or the toolbar could wrap in the middle of a drag. */
.filters { flex: 1 0 23rem; min-width: 0; display: flex; justify-content: end; gap: 0.4rem; }
.with-reasons { flex-basis: 40rem; }

.filter {
  display: flex;
  align-items: center;
  gap: 0.2rem;
  height: 1.8rem;
  padding-inline: 0.6rem;
  border: 1px dashed var(--border);
  border-radius: 999px;
  color: var(--muted-foreground);
  font-size: 0.78rem;
  white-space: nowrap;
}

.filter.on { padding-right: 0.15rem; border-style: solid; background: var(--secondary); color: var(--foreground); }
.filter button { display: grid; place-content: center; width: 1.5rem; height: 1.5rem; border-radius: 50%; }
.filter button:hover { background: var(--accent); }

@media (width <= 76rem) { .filters { flex-basis: 100%; order: 2; justify-content: start; } }

@media (width <= 44rem) {
  .finder { flex: 1 0 7rem; }
  .filters { overflow-x: auto; }
  .with-reasons { display: grid; grid-template-columns: auto 1fr; justify-items: start; }
  .with-reasons .filter:last-child { grid-column: span 2; }
  .filter { gap: 0; font-size: 0.7rem; }
  nav { flex-basis: 100%; order: 1; }
  nav button { padding-inline: 0.25rem; font-size: 0.8rem; }
  .restate { padding-inline: 0.5rem; font-size: 0.8rem; }
}
