.exception {
  display: flex;
  align-items: center;
  gap: 0.6rem;
  padding: 0.5rem 0.7rem;
  border-radius: 0.5rem;
  background: var(--selected);
  color: var(--primary-text);
  font-size: 0.85rem;
}
.exception p { flex: 1; margin: 0; color: var(--foreground); overflow-wrap: anywhere; white-space: pre-line; }
.exception small { display: block; color: var(--primary-text); }
