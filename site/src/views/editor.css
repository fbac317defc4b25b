form { display: grid; gap: 0.9rem; max-width: none; padding: clamp(1rem, 2.5vw, 1.5rem); }

textarea {
  background: none;
  field-sizing: fixed;
  font: 1.125rem/1.7 var(--font-serif);
  height: 40dvh;
  max-height: none;
  padding: 0.9rem 1.1rem;
  width: 100%;
}

@media (width >= 60rem) {
  textarea { height: clamp(16rem, 100dvh - 14rem, 42rem); }
}
