.board {
  position: relative;
  display: grid;
  grid-template-columns: repeat(4, minmax(17.5rem, 1fr));
  gap: 0.75rem;
  overflow-x: auto;
}
.lane {
  display: flex;
  flex-direction: column;
  gap: 0.5rem;
  min-height: 22rem;
  padding: 0.5rem;
  border-radius: 0.9rem;
  background: var(--lane);
}
.lane > header { padding: 0.35rem 0.5rem 0.1rem; }
h2 { display: flex; align-items: baseline; gap: 0.5rem; margin: 0; font-size: 1.15rem; }
.count { color: var(--muted-foreground); font: 500 0.85rem var(--font-sans); }
.lane > header p { margin: 0; color: var(--muted-foreground); font-size: 0.78rem; }

.cards { display: flex; flex: 1; flex-direction: column; gap: 0.5rem; margin: 0; padding: 0; }
.cards > :global(li) {
  position: relative;
  display: flex;
  margin: 0;
  padding: 0.75rem 0.75rem 0.6rem;
  border: 1px solid var(--border);
  border-radius: 0.65rem;
  background: var(--card);
  box-shadow: 0 1px 2px rgb(0 0 0 / 5%);
}

/* This is the handle that extra/sortable draws. */
.cards > :global(li > button) { position: absolute; z-index: 1; inset: 0.4rem 0.2rem auto auto; }

.vacancy {
  margin: 0;
  padding: 0.6rem;
  border: 1px dashed var(--input);
  border-radius: 0.65rem;
  color: var(--muted-foreground);
  font-size: 0.8rem;
  text-align: center;
}

@media (max-width: 40rem) {
  .board { grid-template-columns: repeat(4, min(20rem, 88vw)); }
}
