.reminder {
  align-items: center;
  background: var(--tint);
  border-radius: 0.4rem;
  color: var(--tone);
  display: flex;
  font-weight: 600;
  gap: 1rem;
  justify-content: space-between;
  padding: 0.4rem 0.4rem 0.4rem 0.8rem;
}

.reminder button { background: var(--paper); }

.letter { font: 1.02rem/1.5 var(--font-serif); overflow-wrap: anywhere; }
ol { margin: 0; padding-inline-start: 1.8rem; }
li { margin-top: 0.8rem; }
