section { outline: none; }
header { border-bottom: 1px solid var(--border); padding: 0.55rem 0.75rem 0.55rem clamp(1rem, 3.5vw, 2.75rem); }

.passage {
  font: 1.15rem/1.95 var(--font-serif);
  overflow-wrap: anywhere;
  padding: clamp(1rem, 2.5vw, 2rem) clamp(1rem, 3.5vw, 2.75rem) 2.5rem;
  white-space: pre-wrap;
}

.mark { border-radius: 0.2rem; padding: 0.15em 0.1em 0.3em; }
.mark.is-flagged, .mark.is-waiting { background: var(--tint); }
