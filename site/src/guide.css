.guide {
  display: flex;
  flex-wrap: wrap;
  align-items: center;
  gap: 0.4rem 0.7rem;
  margin: 0;
  padding: 0.45rem 0.5rem 0.45rem 1rem;
  border: 1px solid color-mix(in srgb, var(--primary) 35%, transparent);
  border-radius: 12px;
  background: var(--selected);
}
.count { color: var(--primary-text); font-weight: 700; }
p { flex: 1 1 20rem; font-size: 0.95rem; }
