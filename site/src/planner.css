/* It hangs from the top, so that the switches stay put when the answer changes height. */
.planner {
  display: grid;
  grid-template-columns: auto minmax(0, 1fr);
  align-content: start;
  gap: 0.75rem 1.5rem;
  width: 48rem;
  max-height: calc(100dvh - 2rem);
  margin-top: 1rem;
}
.planner > * { margin: 0; }

header, .intro { grid-column: 1 / -1; }
header { display: flex; align-items: center; justify-content: space-between; }
.intro { margin-top: -0.5rem; color: var(--muted-foreground); }

.choices, .answer { display: grid; align-content: start; gap: 0.75rem; }
fieldset { display: grid; gap: 0.45rem; margin: 0; }
label { font-weight: 400; }
.apply { grid-column: -2; justify-self: end; }

section { display: grid; gap: 0.5rem; }
section, .lone-source, .skipped { padding: 0.7rem 0.9rem; border: 1px solid var(--border); border-radius: 10px; }
.offer { border-color: var(--success); background: var(--success-soft); }
.refusal { border-color: var(--warning); background: var(--warning-soft); }
.lone-source, .skipped { border-color: transparent; background: var(--selected); }
.order { display: grid; gap: 0.3rem; }

h3, ol, li, dl, dd { margin: 0; }
h3 { font-size: 1rem; }
li { font-size: 1.05rem; font-weight: 600; }
dl { display: grid; grid-template-columns: 1fr 1fr; gap: 0.4rem; }
dt { color: var(--muted-foreground); font-size: 0.78rem; font-weight: 400; }
dd { font-size: 1.45rem; font-weight: 700; line-height: 1.2; }
.lost { color: var(--destructive); }

@media (max-width: 40rem) {
  .planner { grid-template-columns: minmax(0, 1fr); }
  .apply { justify-self: stretch; }
}
