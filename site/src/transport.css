.transport { display: flex; flex-wrap: wrap; align-items: center; gap: 0.4rem; }
.elapsed { margin-right: 0.3rem; font-family: var(--font-figures); color: var(--muted-foreground); }
.play { width: 5.5rem; }
