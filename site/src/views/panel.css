.working { background: var(--paper); display: grid; gap: 0.8rem; outline: none; padding: 0 1.25rem 1.25rem; }

header {
  --gap: 0.25rem;
  background: var(--paper);
  border-bottom: 1px solid var(--border);
  margin-inline: -1.25rem;
  padding: 0.4rem 0.5rem 0.4rem 1.25rem;
  position: sticky;
  top: 0;
  z-index: 1;
}

h2 { font-size: 1.5rem; font-weight: 500; overflow-wrap: anywhere; }

.conclusion { background: var(--tint); border-radius: 0.4rem; color: var(--tone); font-weight: 600; padding: 0.6rem 0.8rem; }

.steps { display: block; }
.steps > div { align-items: baseline; border-bottom: 1px solid var(--border); display: flex; flex-wrap: wrap; gap: 0 1rem; padding-block: 0.45rem; }
dt { color: var(--foreground); flex: 1 1 9rem; }
dd { font: 600 1.05rem var(--font-serif); font-variant-numeric: lining-nums; margin: 0 0 0 auto; }

.remark { color: var(--muted-foreground); display: grid; gap: 0.5rem; grid-template-columns: auto 1fr; }
.remark :global(svg) { margin-top: 0.15rem; }

.query { background: var(--desk); border-radius: 0.4rem; display: grid; gap: 0.4rem; padding: 0.7rem 0.8rem; }
.query label { font-weight: 600; }
.query p { font: 0.98rem/1.45 var(--font-serif); overflow-wrap: anywhere; }
.query:not(:has(:checked)) p { color: var(--muted-foreground); }

/* With one column, the working is a sheet over the foot of the window, and the passage shows above it. */
@media (width < 60rem) {
  .working {
    border-radius: 0.9rem 0.9rem 0 0;
    box-shadow: 0 -6px 30px rgb(0 0 0 / 28%);
    inset: auto 0 0;
    max-height: 62dvh;
    overflow-y: auto;
    overscroll-behavior: contain;
    position: fixed;
    z-index: 10;
  }
}
