.lanes { display: grid; grid-auto-rows: 1fr; margin: 0; padding: 0; list-style: none; }

.lane {
  display: grid;
  grid-template-columns: var(--lane-columns);
  align-items: center;
  column-gap: 0.6rem;
  min-height: 3.6rem;
  margin: 0;
  padding-block: 0.2rem;
}

.keys { display: grid; grid-template-columns: 1fr 1fr; gap: 0.25rem; }

.key {
  display: flex;
  align-items: center;
  justify-content: center;
  gap: 0.15rem;
  padding: 0.2rem 0.3rem;
  border: 1px solid var(--border);
  border-radius: 1rem;
  font-size: 0.78rem;
}
.key:hover { border-color: var(--flood); }
.key[aria-pressed="true"] { border-color: var(--flood); background: var(--flood); color: #231200; }
.key :global(svg) { width: 0.8rem; height: 0.8rem; }

.name, .standing { display: grid; line-height: 1.25; }
.name { text-align: right; }
.standing {
  align-self: stretch;
  align-content: center;
  margin-left: -0.6rem;
  padding-left: 0.6rem;
  border-radius: 0 8px 8px 0;
  background: var(--well);
}
.standing small { color: var(--destructive); font-weight: 600; }
small { color: var(--muted-foreground); font-size: 0.75rem; }

.track {
  position: relative;
  align-self: stretch;
  min-height: 2.8rem;
  border-right: 3px solid var(--lost);
  border-radius: 4px 0 0 4px;
  background:
    linear-gradient(to left, color-mix(in srgb, var(--lost) 16%, transparent), transparent 9%),
    var(--well);
}
.track > svg { position: absolute; inset: 0; width: 100%; height: 100%; }

.layer-waiting { color: var(--waiting); }
.layer-flood { color: var(--flood); }
.layer-repeat { color: var(--repeat); }
.layer-skipped { color: var(--skipped); }
.layer-done { color: var(--done); }
.bars path { fill: currentColor; }
.limit { stroke: var(--input); stroke-dasharray: 3 4; vector-effect: non-scaling-stroke; }

.cursor { width: 2px; background: var(--foreground); }
.saved {
  width: 11px;
  height: 8px;
  background: var(--success-mark);
  clip-path: polygon(0 0, 100% 0, 50% 100%);
}
.track .cursor, .track .saved { position: absolute; top: 0; translate: -50%; }
.track .cursor { bottom: 0; }

.stall {
  position: absolute;
  inset: 0;
  display: grid;
  place-items: center;
  background: repeating-linear-gradient(-45deg, #8883 0 5px, transparent 5px 11px);
}
.stall span {
  padding: 0.1rem 0.6rem;
  border-radius: 1rem;
  background: var(--foreground);
  color: var(--background);
  font-size: 0.75rem;
}

.legend .cursor { height: 0.9rem; }
.dashes { width: 1rem; border-top: 1px dashed; }

@keyframes drift { from { transform: translateX(-1px); } }

@media (prefers-reduced-motion: no-preference) {
  .bars { animation: drift var(--tick) linear; }
  .track .cursor, .track .saved { transition: left var(--tick) linear; }
}

@media (max-width: 40rem) {
  .lane {
    grid-template: "name keys standing" auto "track track track" 2.8rem / 2.6rem 1fr auto;
    gap: 0.3rem;
    padding-block: 0.45rem;
  }
  .name { grid-area: name; text-align: left; }
  .keys { grid-area: keys; grid-template-columns: repeat(auto-fill, 4rem); }
  .standing { grid-area: standing; background: none; text-align: right; }
  .track { grid-area: track; }
}
