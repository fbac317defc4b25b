.verdict {
  align-items: center;
  color: var(--tone);
  display: inline-flex;
  font-size: 0.85rem;
  font-weight: 600;
  gap: 0.35rem;
  white-space: nowrap;
}
