section { outline: none; }
header { border-bottom: 1px solid var(--border); padding: 0.55rem 0.75rem 0.55rem clamp(1rem, 3.5vw, 2.75rem); }
footer { border-top: 1px solid var(--border); font-size: 0.85rem; padding: 0.7rem clamp(1rem, 3.5vw, 2.75rem); }

.passage {
  font: clamp(1.05rem, 2vw, 1.15rem)/1.9 var(--font-serif);
  overflow-wrap: anywhere;
  padding: clamp(1rem, 2.5vw, 2rem) clamp(1rem, 3.5vw, 2.75rem) 2.5rem;
  white-space: pre-wrap;
}

.mark { border-radius: 0.2rem; cursor: pointer; scroll-margin-block: 3rem; padding: 0.15em 0.1em 0.3em; }
.mark.is-flagged, .mark.is-waiting { background: var(--tint); }
.mark:hover { background: color-mix(in srgb, var(--tone) 16%, var(--paper)); }
.mark[aria-expanded="true"] { background: color-mix(in srgb, var(--tone) 24%, var(--paper)); }

/* This keeps an open result above the sheet that has its working. */
@media (width < 60rem) {
  .mark[aria-expanded="true"] { scroll-margin-bottom: 66dvh; }
  section:has([aria-expanded="true"]) { margin-bottom: 62dvh; }
}
