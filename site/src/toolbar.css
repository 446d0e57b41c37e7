.latest { flex: 1 1 22rem; }
time { margin-right: 0.3rem; font-family: var(--font-figures); color: var(--muted-foreground); }
