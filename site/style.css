@import "stet/look";

@palette { color: #1f6fe0; gray: cool }

/* Each kind of message has one color, wherever it's drawn. */
:root {
  --waiting: light-dark(#2f7df0, #5b9dff);
  --flood: light-dark(#f59a23, #ffab40);
  --repeat: light-dark(#9b4de0, #c08cff);
  --skipped: light-dark(#ee9aa2, #a8505a);
  --done: light-dark(#c3ccd9, #414b5c);
  --lost: light-dark(#e0313f, #ff5f6b);
  --well: light-dark(#f3f5f9, #0f1218);
  --font-figures: ui-monospace, "SF Mono", Menlo, Consolas, "DejaVu Sans Mono", monospace;
}

html, body { background: light-dark(#edf0f5, #0b0e13); font-variant-numeric: tabular-nums; }

main {
  display: grid;
  grid-template-columns: minmax(0, 1fr);
  gap: 0.75rem;
  max-width: 90rem;
  margin-inline: auto;
  padding: 0.75rem clamp(0.6rem, 2vw, 1.5rem) 2rem;
}

h1 { margin: 0; font-size: 1.25rem; letter-spacing: -0.01em; }
h1 .muted { font-size: inherit; font-weight: 400; }
h2 { margin: 0; font-size: 1rem; }
p { margin: 0; }

.masthead {
  --secondary: var(--accent);
  display: flex;
  flex-wrap: wrap;
  align-items: center;
  gap: 0.5rem;
}
.masthead h1 { margin-right: auto; }
.masthead [role="tablist"] { flex-wrap: wrap; row-gap: 0; margin-right: auto; }

.panel {
  padding: 0.8rem 1rem;
  border: 1px solid var(--border);
  border-radius: 12px;
  background: var(--card);
}

.workbench { display: grid; grid-template-columns: minmax(0, 1fr); gap: 0.75rem; }

@media (min-width: 60rem) {
  .workbench { grid-template-columns: minmax(0, 1fr) 22rem; }
}

.legend {
  display: flex;
  flex-wrap: wrap;
  gap: 0.2rem 1.1rem;
  margin: 0;
  padding: 0;
  color: var(--muted-foreground);
  font-size: 0.75rem;
}
.legend li { display: flex; align-items: center; gap: 0.35rem; margin: 0; }
.swatch { width: 0.65rem; height: 0.65rem; border-radius: 2px; background: currentColor; }
