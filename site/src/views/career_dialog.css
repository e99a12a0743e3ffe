h2 span { margin-left: 0.3rem; font-size: 0.9rem; font-weight: 400; white-space: nowrap; }
ol { margin: 0.75rem 0; padding: 0; list-style: none; }

li {
  display: grid;
  grid-template-columns: 5rem 1fr auto;
  align-items: baseline;
  gap: 0.6rem;
  margin: 0;
  padding-block: 0.55rem;
  border-top: 1px solid var(--border);
}

small { display: block; }
time, li > span { font-size: 0.8rem; white-space: nowrap; }
