figure { display: grid; gap: 0.9rem; margin: 0; }
.river { display: grid; grid-template-columns: repeat(3, minmax(0, 1fr)) minmax(3.5rem, 0.4fr); }
.river > div { display: grid; grid-template-columns: minmax(0, 1fr); align-content: space-between; }
p { margin: 0 0 0.4rem; color: var(--muted-foreground); font-size: 0.8rem; line-height: 1.25; }
strong { display: block; color: var(--foreground); font: 700 1.6rem/1.1 var(--font-heading); }
svg { display: block; width: 100%; height: clamp(9rem, 20vw, 15rem); }

rect, path { fill: var(--band); }
.passed { --band: color-mix(in srgb, var(--chart-1) 60%, var(--card)); }
.waiting { --band: color-mix(in srgb, var(--input) 35%, var(--card)); }
.moved-back { --band: light-dark(#e6c35c, #a8872b); }
.left { --band: light-dark(#f0a58a, #b8603f); }
.hired { --band: var(--success-mark); }
.gate { --band: var(--foreground); }

figcaption { display: flex; flex-wrap: wrap; gap: 0.25rem 1.25rem; color: var(--muted-foreground); font-size: 0.8rem; }
figcaption span::before {
  content: "";
  display: inline-block;
  width: 0.65rem;
  height: 0.65rem;
  margin-inline-end: 0.35rem;
  border-radius: 0.15rem;
  background: var(--band);
}

/* Forced colors leave an SVG's fills alone, so the key keeps its colors too. */
@media (forced-colors: active) {
  figcaption span::before { forced-color-adjust: none; outline: 1px solid CanvasText; }
}
