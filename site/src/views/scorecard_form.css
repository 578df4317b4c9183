.roomy { --form-width: 44rem; }

.entry { display: grid; gap: 0.35rem; }
.entry p { margin: 0; overflow-wrap: anywhere; }
.entry q { display: block; font: italic 1.05rem/1.35 var(--font-heading); }
.entry textarea { min-height: 0; }

.choices { display: grid; grid-template-columns: repeat(5, minmax(0, 1fr)); gap: 0.3rem; }
.choices label {
  position: relative;
  display: flex;
  flex-wrap: wrap;
  place-content: center;
  gap: 0 0.35rem;
  width: auto;
  margin: 0;
  padding: 0.4rem 0.2rem;
  border: 1px solid var(--border);
  border-radius: 0.45rem;
  font-size: 0.8rem;
  text-align: center;
}
.choices label:first-child { margin-inline-end: 0.4rem; border-style: dashed; }
.choices label:hover { border-color: var(--tone); }
.choices label:has(:checked) { border-color: var(--tone); background: var(--tone-soft); color: var(--tone); }
.choices label:has(:focus-visible) { outline: 2px solid var(--ring); outline-offset: 1px; }
.choices input { position: absolute; inset: 0; width: 100%; height: 100%; margin: 0; opacity: 0; cursor: pointer; }

@media (forced-colors: active) {
  .choices label:has(:checked) {
    forced-color-adjust: none;
    border-color: Highlight;
    outline-color: CanvasText;
    background: Highlight;
    color: HighlightText;
  }
}

.needed { flex: 1; align-self: center; color: var(--muted-foreground); font-size: 0.85rem; }
