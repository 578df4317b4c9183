.finding {
  display: inline-block;
  min-width: 2.1rem;
  padding: 0 0.4rem;
  border: 1px solid transparent;
  border-radius: 0.35rem;
  background: var(--tone-soft);
  color: var(--tone);
  font-size: 0.72rem;
  font-weight: 600;
  font-variant-numeric: tabular-nums;
  line-height: 1.15rem;
  text-align: center;
  white-space: nowrap;
}
.finding[data-tone="untested"] { border: 1px dashed var(--input); background: none; font-weight: 400; }

/* The upright line in the middle of a scale is the bar. */
.scale, .no-scale { display: inline-grid; flex: none; width: var(--scale-width, 4rem); height: 0.85rem; }
.scale {
  --line: color-mix(in srgb, var(--input) 45%, transparent);
  grid-template-columns: repeat(4, minmax(0, 1fr));
  background:
    linear-gradient(var(--input), var(--input)) center / 1px 100% no-repeat,
    linear-gradient(var(--line), var(--line)) center / 100% 1px no-repeat;
}
.step { display: flex; align-items: center; justify-content: center; }
.step i {
  flex: none;
  width: 0.55rem;
  height: 0.55rem;
  border-radius: 50%;
  background: var(--tone);
  box-shadow: 0 0 0 1.5px var(--card);
}
.step i + i { margin-inline-start: -0.15rem; }

/* Forced colors would take away these backgrounds. */
@media (forced-colors: active) {
  .scale { --input: CanvasText; --line: CanvasText; forced-color-adjust: none; }
  .step i { background: CanvasText; box-shadow: 0 0 0 1.5px Canvas; }
}

.legend {
  display: flex;
  flex-wrap: wrap;
  gap: 0.4rem 1.4rem;
  margin: 0;
  padding: 0;
  color: var(--muted-foreground);
  font-size: 0.78rem;
}
.legend li { display: flex; align-items: center; gap: 0.45rem; margin: 0; }

@media (max-width: 40rem) {
  .legend { order: 1; }
}
