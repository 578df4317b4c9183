@import "stet/look";

@palette { color: #4338a8; gray: warm }

:root {
  --font-heading: "Iowan Old Style", Charter, Georgia, "Liberation Serif", serif;
  --paper: light-dark(#faf8f4, #161412);
  --lane: light-dark(#f0ece4, #0e0d0c);
  --gutter: max(clamp(0.75rem, 2.5vw, 2rem), (100vw - 88rem) / 2);
}

html, body { background: var(--paper); }

/* Each kind of evidence has one color, everywhere. */
[data-tone="meets"] { --tone: var(--success); --tone-soft: var(--success-soft); }
[data-tone="below"] { --tone: var(--destructive); --tone-soft: var(--destructive-soft); }
[data-tone="disputed"] { --tone: var(--warning); --tone-soft: var(--warning-soft); }
[data-tone="untested"] { --tone: var(--muted-foreground); --tone-soft: var(--secondary); }

h2 { font-family: var(--font-heading); }

:root:has(:modal) { overflow: hidden; }
dialog[data-form] { width: min(var(--form-width, 34rem), 100vw - 1.5rem); max-width: none; }
dialog[data-form] h2 { font-size: 1.4rem; overflow-wrap: anywhere; }

/* Otherwise a long name pushes Undo off a phone's screen. */
.toast { overflow-wrap: anywhere; }

.paper {
  --background: var(--card);
  display: grid;
  grid-template-columns: minmax(0, 1fr);
  align-content: start;
  gap: 0.8rem;
  padding: clamp(0.8rem, 2vw, 1.25rem);
  border: 1px solid var(--border);
  border-radius: 0.9rem;
  background: var(--card);
}
.paper h2 { margin: 0; font-size: 1.35rem; }
