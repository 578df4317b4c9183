.booked { display: grid; gap: 0.7rem; }
h3 { margin: 0; font: 700 1.2rem var(--font-heading); }

.booking {
  display: grid;
  align-content: start;
  gap: 0.6rem;
  padding: 0.85rem;
  border: 1px solid var(--border);
  border-radius: 0.65rem;
  background: var(--card);
  overflow-wrap: anywhere;
}
h4, p { margin: 0; }
.when { color: var(--primary-text); font-size: 0.9rem; font-weight: 600; }
.asked q { display: block; font: italic 1.08rem/1.35 var(--font-heading); }
footer { --gap: 0.3rem; }
.flag { display: block; color: var(--warning); font-size: 0.95em; font-weight: 600; }
