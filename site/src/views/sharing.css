#sharing { font-size: 0.85rem; justify-self: start; }

.picker { border: 1px solid var(--border); border-radius: 0.4rem; display: grid; gap: 0.6rem; grid-template-columns: minmax(0, 1fr); padding: 0.7rem 0.8rem; }
.others :global(tr:not(:hover)) { --row-background: var(--paper); }
.others :global(th) { background: var(--paper); }
.others :global(td) { overflow-wrap: anywhere; padding-block: 0.35rem; white-space: normal; }
.others :global(th:last-child) { width: 7.5rem; }
label { font: 1rem/1.5 var(--font-serif); }
