.top-bar {
  display: flex;
  align-items: center;
  gap: 1rem;
  padding: 0.4rem var(--gutter);
  border-bottom: 1px solid var(--border);
  background: var(--card);
}
.name { display: flex; align-items: center; gap: 0.4rem; color: var(--primary-text); font-weight: 700; white-space: nowrap; }
.motto { color: var(--muted-foreground); font-size: 0.85rem; }
.tools { display: flex; gap: 0.25rem; margin-inline-start: auto; }
