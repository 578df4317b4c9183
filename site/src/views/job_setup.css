.setup {
  display: grid;
  grid-template-columns: repeat(auto-fit, minmax(min(26rem, 100%), 1fr));
  align-items: start;
  gap: 0.9rem;
}
.pile { display: grid; grid-template-columns: minmax(0, 1fr); gap: inherit; }

/* The lists of skills and of interviewers share these. */
.setup :global(.setup-row) { display: flex; flex: 1; flex-wrap: wrap; align-items: center; gap: 0.25rem; min-width: 0; }
.setup :global(.setup-row > p) { flex: 1 1 5rem; margin: 0; overflow-wrap: anywhere; }
.setup :global(.setup-row > p small) { display: block; color: var(--muted-foreground); }
.setup :global(.setup-row > p small.warning) { color: var(--warning); font-weight: 600; }
.setup :global(.setup-row > label) { margin-inline-end: 0.5rem; font-size: 0.85rem; }
.setup :global(.adder) { display: grid; grid-template-columns: minmax(0, 1fr) auto; gap: 0.5rem; max-width: none; }
