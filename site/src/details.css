.details :global(td) { height: auto; padding-block: 0.2rem; }
.details :global(.ledger) { margin-top: 0.7rem; }
.details :global(tr) { --row-background: var(--card); }

.log { max-height: 22rem; margin: 0; padding: 0; overflow-y: auto; list-style: none; }
.log li { display: flex; gap: 0.7rem; margin: 0; padding-block: 0.3rem; }
time { font-family: var(--font-figures); color: var(--muted-foreground); }
