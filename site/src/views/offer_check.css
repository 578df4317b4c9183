.checks { margin: 0; padding: 0; list-style: none; }
.checks li { display: grid; gap: 0.4rem; margin: 0; padding: 0.5rem 0; border-bottom: 1px solid var(--border); }
.check { display: grid; grid-template-columns: minmax(0, 1fr) auto 4.2rem; align-items: center; gap: 0.75rem; }
.check strong { font-weight: 500; overflow-wrap: anywhere; }
