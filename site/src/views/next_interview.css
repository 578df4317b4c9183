.next { display: grid; gap: 0.7rem; padding: 1rem; border-radius: 0.9rem; background: var(--selected); overflow-wrap: anywhere; }
header { display: flex; align-items: center; gap: 0.6rem; }
h3, h4 { flex: 1; margin: 0; }
h3 { font: 700 1.2rem var(--font-heading); }
select { width: auto; }
.aside { margin: 0; color: var(--muted-foreground); font-size: 0.85rem; }

.session { display: grid; gap: 0.7rem; padding: 0.85rem; border-radius: 0.65rem; background: var(--card); }
.topic {
  display: grid;
  grid-template-columns: minmax(0, 1fr) auto;
  padding-top: 0.5rem;
  border-top: 1px solid var(--border);
}
.about { display: flex; flex-wrap: wrap; align-items: center; gap: 0 0.5rem; }
.about small { color: var(--muted-foreground); }
q { grid-column: 1 / -1; font: italic 1.08rem/1.35 var(--font-heading); }
