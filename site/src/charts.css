.charts {
  display: grid;
  grid-template-columns: repeat(auto-fit, minmax(min(26rem, 100%), 1fr));
  gap: 0.75rem;
}
section { display: flex; flex-direction: column; gap: 0.3rem; }
small { color: var(--muted-foreground); font-size: 0.7rem; white-space: nowrap; }

.waiting { color: var(--waiting); }
.lost { color: var(--lost); }
.pauses { color: var(--done); }
.losses { color: var(--lost); opacity: 0.35; }
.dashes { width: 1rem; border-top: 2px dashed; }

.outcomes { display: flex; gap: 1.5%; margin: 0.4rem 0 0; padding: 0; text-align: center; }
.outcomes li { display: grid; flex: 1; grid-template-rows: 8.5rem auto 1rem; min-width: 0; margin: 0; }
.column {
  display: flex;
  flex-direction: column;
  justify-content: end;
  border-bottom: 1px solid var(--input);
}
.column i { flex: none; background: currentColor; opacity: 0.5; }
.amount { font-size: 0.72rem; }
.now i { opacity: 1; }
.now small, .now .amount { color: var(--foreground); font-weight: 700; }

.plot {
  position: relative;
  flex: 1;
  min-height: 8.5rem;
  margin: 0.5rem 1rem 0;
  border-top: 1px solid var(--border);
  border-bottom: 1px solid var(--input);
}
.plot svg { position: absolute; inset: 0; width: 100%; height: 100%; overflow: visible; }
.plot path { fill: currentColor; shape-rendering: crispEdges; }
.top { position: absolute; top: 0; left: 0; }
.area { fill: var(--waiting); opacity: 0.2; }
polyline { fill: none; stroke: var(--waiting); stroke-width: 2; vector-effect: non-scaling-stroke; }
.future { stroke-dasharray: 5 4; }

@media (max-width: 40rem) {
  .amount, .outcomes small { font-size: 0.6rem; }
}

.times { display: flex; justify-content: space-between; }
.times small { width: 2rem; text-align: center; }
