main, .section { display: grid; grid-template-columns: minmax(0, 1fr); gap: 0.9rem; padding: 0; }
main { padding: 1.1rem var(--gutter) 3rem; }
main > header { display: flex; flex-wrap: wrap; align-items: center; justify-content: space-between; gap: 0.8rem 2rem; }
h1 { flex: 1 1 20rem; margin: 0; font-size: clamp(1.6rem, 4vw, 2.2rem); letter-spacing: -0.01em; overflow-wrap: anywhere; }

.openings p { margin: 0 0 0.3rem; font-size: 0.85rem; }
.seats { display: flex; gap: 3px; height: 0.6rem; }
.seats span { border-radius: 0.2rem; }
.accepted { background: var(--chart-1); }
.offered {
  border: 1px solid var(--chart-1);
  background: repeating-linear-gradient(-45deg, var(--chart-1) 0 2px, transparent 2px 5px);
}
.free { border: 1px dashed var(--input); }

@media (forced-colors: active) {
  .seats { --chart-1: CanvasText; --input: CanvasText; forced-color-adjust: none; }
}
