.comparison { display: grid; gap: 0.9rem; grid-template-columns: auto 1fr; margin: 0 0.9rem 1.9rem 0; }
.names { align-items: center; display: grid; font-size: 0.8rem; font-weight: 600; padding-block: 0.25rem; text-align: start; }

.track { border-bottom: 1px solid var(--muted-foreground); height: 3.5rem; position: relative; }
.track > * { position: absolute; }
.ruler { height: 1.5rem; margin-bottom: 3.1rem; }

.shadow { background: color-mix(in srgb, var(--foreground) 9%, transparent); inset-block: 0; min-width: 2px; }
.ruler .shadow { background: color-mix(in srgb, var(--tone) 28%, transparent); border-radius: 2px; inset-block: 0.25rem -0.5rem; }

.bar { border-radius: 2px; height: 1rem; min-width: 2px; }
.printed { background: var(--muted-foreground); top: 0.5rem; }
.recomputed { background: var(--tone); top: 2rem; }

.tick, .dot {
  color: var(--muted-foreground);
  display: grid;
  font-size: 0.75rem;
  justify-items: center;
  line-height: 1.35;
  top: 100%;
  translate: -50%;
  white-space: nowrap;
}

.tick::before { border-left: 1px solid; content: ""; height: 0.3rem; margin-bottom: 0.1rem; }
.dot::before { background: currentcolor; border-radius: 50%; content: ""; height: 0.6rem; margin-block: -0.27rem 0.35rem; width: 0.6rem; }
.dot.fits { color: var(--tone); }
