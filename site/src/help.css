.help { width: 38rem; }
header { display: flex; align-items: center; justify-content: space-between; }

.glossary {
  display: grid;
  grid-template-columns: 7rem 1fr;
  gap: 0.5rem 1rem;
  padding-bottom: 1rem;
  border-bottom: 1px solid var(--border);
}
dt { margin: 0; color: var(--foreground); font-weight: 700; }
dd { margin: 0; }
