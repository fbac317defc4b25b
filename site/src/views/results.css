.tallies { display: grid; gap: 0.4rem; grid-template-columns: repeat(4, 1fr); margin-bottom: 0.6rem; }

.tallies button {
  background: var(--tint);
  border-radius: 0.5rem;
  color: var(--tone);
  display: grid;
  font-size: 0.8rem;
  gap: 0;
  justify-content: stretch;
  padding: 0.45rem 0.25rem 0.75rem;
  text-align: center;
}

.tallies button:hover { box-shadow: inset 0 0 0 1px var(--tone); }
.tallies button[aria-pressed="true"] { box-shadow: inset 0 0 0 2px var(--tone); }
.tallies strong { font: 600 1.7rem/1.2 var(--font-serif); font-variant-numeric: lining-nums; }

.results :global(tr:not(:hover)) { --row-background: var(--paper); }
.results :global(th) { background: var(--paper); }
.results :global(td) { padding-block: 0.35rem; white-space: normal; }
.results :global(th:last-child) { width: 7.5rem; }
.row-link { font: 1.05rem var(--font-serif); overflow-wrap: anywhere; text-align: start; white-space: normal; }
small { color: var(--muted-foreground); display: block; }
.paging { margin-top: 0.75rem; }

.empty ul { font: 1.05rem/1.7 var(--font-serif); list-style: none; padding: 0; }
