.board {
  --lane-columns: 8.4rem 2.6rem 1fr 6rem;
  display: grid;
  grid-template-columns: minmax(0, 1fr) 4rem 17rem;
  gap: 0.3rem 0;
}

.speed-normal { --tick: 1s; }
.speed-fast { --tick: 250ms; }
.speed-fastest { --tick: 100ms; }

.board > :global(.lanes) { grid-column: 1; }
header, footer { grid-column: 1 / -1; }
header { display: flex; flex-wrap: wrap; align-items: center; gap: 0.4rem; margin-bottom: 0.4rem; }
footer { margin-top: 0.4rem; }

.headings {
  display: grid;
  grid-template-columns: var(--lane-columns);
  column-gap: 0.6rem;
  color: var(--muted-foreground);
  font-size: 0.75rem;
}
.ages { display: flex; grid-column: 3; justify-content: space-between; }
.edge { color: var(--destructive); }

@media (max-width: 60rem) {
  .board { grid-template-columns: minmax(0, 1fr); }
}

@media (max-width: 40rem) {
  .headings { display: block; }
  .headings > :not(.ages) { display: none; }
}
