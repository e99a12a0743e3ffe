.toolbar {
  position: sticky;
  top: 0;
  z-index: 5;
  display: flex;
  flex-wrap: wrap;
  align-items: center;
  gap: 0.4rem 0.75rem;
  padding: 0.45rem 0.6rem;
  border: 1px solid var(--border);
  border-radius: 12px;
  background: var(--card);
  box-shadow: 0 2px 10px rgb(0 0 0 / 5%);
}

.restate {
  margin-left: auto;
  padding: 0.4rem 0.8rem;
  border-radius: 999px;
  background: var(--selected);
  color: var(--primary-text);
  font-weight: 600;
  cursor: pointer;
}
