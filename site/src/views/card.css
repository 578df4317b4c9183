.candidate { display: grid; flex: 1; gap: 0.65rem; min-width: 0; }

header { display: flex; align-items: center; gap: 0.6rem; padding-inline-end: 1.2rem; }
header div { min-width: 0; overflow-wrap: anywhere; }
h3 { margin: 0; font-family: var(--font-sans); font-size: 0.95rem; line-height: 1.25; }
h3 button { font: inherit; text-align: start; white-space: normal; }
header, .skills { cursor: pointer; }
.candidate:hover h3 button { color: var(--primary-text); text-decoration: underline; }
header p { margin: 0; color: var(--muted-foreground); font-size: 0.78rem; line-height: 1.3; }

ul { display: grid; gap: 0.2rem; margin: 0; padding: 0; }
.skill-line {
  display: grid;
  grid-template-columns: minmax(0, 1fr) auto 4.2rem;
  align-items: center;
  gap: 0.5rem;
  margin: 0;
  font-size: 0.8rem;
  line-height: 1.2;
  overflow-wrap: anywhere;
}
.optional { color: var(--muted-foreground); }
.optional small { font-size: 0.7rem; }
.excepted { display: flex; align-items: center; gap: 0.2rem; color: var(--primary-text); font-size: 0.7rem; font-weight: 600; }

.up-next {
  display: flex;
  align-items: center;
  justify-content: start;
  gap: 0.4rem;
  padding: 0.35rem 0.5rem;
  border-radius: 0.4rem;
  background: var(--selected);
  color: var(--primary-text);
  font-size: 0.76rem;
  overflow-wrap: anywhere;
  text-align: start;
  white-space: normal;
}

footer {
  display: flex;
  align-items: center;
  justify-content: space-between;
  gap: 0.5rem;
  min-height: 2.3rem;
  padding-top: 0.55rem;
  border-top: 1px solid var(--border);
}
.standing { color: var(--tone); font-size: 0.78rem; font-weight: 600; line-height: 1.25; }
