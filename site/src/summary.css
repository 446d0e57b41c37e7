/* The least height fits the longest advice, so that the picture below doesn't jump about. */
.summary {
  display: grid;
  grid-template-columns: 14.5rem minmax(0, 1fr) 18rem;
  gap: 0.75rem;
  min-height: 8.75rem;
}

.countdown {
  display: grid;
  align-content: space-between;
  border-color: currentColor;
  background: var(--success-soft);
  color: var(--success);
}
.countdown h2, .countdown p { color: inherit; font-size: 0.82rem; }
.countdown strong { font-size: 3.8rem; line-height: 1; letter-spacing: -0.03em; }
.countdown.lingering { background: var(--warning-soft); color: var(--warning); }
.countdown.at-risk { background: var(--destructive-soft); color: var(--destructive); }
.countdown.losing { border-color: transparent; background: #c01f2e; color: white; }

/* The planner's button shares the last row with the advice's own. */
.advice { display: grid; grid-template: auto 1fr auto / minmax(0, 1fr) auto; gap: 0.3rem; }
.plan { grid-area: 3 / 2; align-self: end; }

.verdict { display: grid; grid-area: 1 / 1 / -1 / -1; grid-template: subgrid / subgrid; outline: none; }
.verdict h2, .verdict p { grid-column: 1 / -1; }
.verdict h2 { font-size: 1.15rem; }
.verdict p { color: var(--muted-foreground); }
.verdict button { justify-self: start; background: var(--selected); color: var(--primary-text); }

.totals { display: grid; grid-template-columns: 1fr 1fr; align-items: center; gap: 0.4rem; margin: 0; }
dt { color: var(--muted-foreground); font-size: 0.78rem; font-weight: 400; }
dd { margin: 0; font-size: 1.45rem; font-weight: 700; line-height: 1.2; }

@media (max-width: 60rem) {
  .summary { grid-template-columns: minmax(0, 2fr) minmax(0, 3fr); }
  .advice { grid-area: 2 / 1 / auto / -1; }
}

@media (max-width: 40rem) {
  .countdown strong { font-size: 2.7rem; }
  dt { font-size: 0.7rem; }
  dd { font-size: 1.2rem; }
}
