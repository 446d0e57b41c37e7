.tone-1 { --reader: var(--chart-1); }
.tone-2 { --reader: var(--chart-2); }
.tone-3 { --reader: var(--chart-3); }
.tone-4 { --reader: var(--chart-4); }
.tone-5 { --reader: var(--chart-5); }
.tone-6 { --reader: var(--chart-6); }
.tone-7 { --reader: var(--chart-7); }
.tone-0 { --reader: var(--chart-8); }

.wires { position: relative; }
.wires svg { position: absolute; inset: 0; width: 100%; height: 100%; }
.wire { fill: none; stroke: var(--reader); stroke-width: 2.5; vector-effect: non-scaling-stroke; }
.stalled { stroke-dasharray: 2 5; }

.readers {
  display: grid;
  grid-auto-rows: 1fr;
  align-items: center;
  margin: 0;
  padding: 0;
  list-style: none;
  outline: none;
}

.reader {
  display: grid;
  grid-template: auto auto / minmax(0, 1fr) auto auto;
  grid-auto-flow: column;
  align-items: center;
  column-gap: 0.15rem;
  margin: 0.12rem 0;
  padding: 0.3rem 0.4rem 0.3rem 0.6rem;
  border: 1px solid var(--reader);
  border-radius: 8px;
  background: color-mix(in srgb, var(--reader) 7%, transparent);
  line-height: 1.25;
}
.reader button { grid-row: span 2; padding-inline: 0.45rem; }
.idle { --reader: var(--input); border-style: dashed; background: none; }
.dead { --reader: var(--lost); border-style: dashed; }

.who, .load { color: var(--muted-foreground); font-size: 0.78rem; }
.who strong { margin-right: 0.2rem; color: var(--foreground); font-size: 0.85rem; }
.load { display: flex; align-items: center; gap: 0.4rem; white-space: nowrap; }
.full .load, .dead .load { color: var(--destructive); font-weight: 600; }

.gauge { width: 4rem; height: 5px; overflow: hidden; border-radius: 3px; background: var(--accent); }
.gauge i { display: block; height: 100%; background: currentColor; }

.nobody { color: var(--muted-foreground); text-align: center; }

@media (prefers-reduced-motion: no-preference) {
  .wire { transition: d 0.4s, stroke 0.4s; }
  .gauge i { transition: width 0.4s; }
}

@media (max-width: 60rem) {
  .wires { display: none; }
  .readers { grid-template-columns: repeat(auto-fill, minmax(16rem, 1fr)); column-gap: 0.4rem; }
}
