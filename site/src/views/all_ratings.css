.offer {
  align-items: center;
  background: var(--tint);
  border-radius: 0.4rem;
  color: var(--tone);
  display: flex;
  flex-wrap: wrap;
  font-size: 0.85rem;
  gap: 0.3rem 0.7rem;
  margin-bottom: 0.6rem;
  padding: 0.4rem;
}

button { background: var(--paper); }
