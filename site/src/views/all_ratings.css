.all-ratings { display: grid; gap: 0.4rem; margin-bottom: 0.6rem; }

.offer, .left-out, .said {
  align-items: center;
  background: var(--tint);
  border-radius: 0.4rem;
  color: var(--tone);
  display: flex;
  font-size: 0.85rem;
  gap: 0.3rem 0.7rem;
  padding: 0.4rem;
}

.offer { flex-wrap: wrap; }
.left-out { padding-inline: 0.8rem; }
.said { justify-content: space-between; padding-inline-start: 0.8rem; }
button { background: var(--paper); border: 1px solid var(--tone); flex: none; }
