.profile { width: min(62rem, 100vw); max-width: 100vw; }
.profile[open] { display: block; }

header { display: flex; align-items: center; gap: 0.8rem; margin: 0; }
.portrait { width: 3rem; height: 3rem; font-size: 1rem; }
hgroup { flex: 1; min-width: 0; overflow-wrap: anywhere; }
h2 { margin: 0; font-size: 1.7rem; line-height: 1.15; }
hgroup p { margin: 0; }

.toolbar { display: flex; flex-wrap: wrap; align-items: center; gap: 0.5rem; margin: 1rem 0 1.4rem; }
.toolbar > :first-child { margin-inline-end: auto; }

.halves {
  display: grid;
  grid-template-columns: repeat(auto-fit, minmax(min(22rem, 100%), 1fr));
  align-items: start;
  gap: 1.75rem;
}
.half { display: grid; gap: 1.75rem; }
