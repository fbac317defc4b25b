aside { display: grid; gap: 1.1rem; padding: 0.5rem clamp(0.25rem, 1.5vw, 1.25rem); }
h2 { font-size: clamp(1.7rem, 2.6vw, 2.1rem); line-height: 1.15; }
aside > p { font-size: 1rem; line-height: 1.55; }
dl { display: grid; gap: 0.6rem 1.2rem; grid-template-columns: auto 1fr; }
dt { color: var(--tone); font-weight: 600; }
dd { color: var(--muted-foreground); margin: 0; }

.specimen { display: grid; gap: 0.9rem; padding: 1.1rem 1.25rem; text-align: center; }
.excerpt { font: 1.2rem/1.7 var(--font-serif); }
.specimen strong { color: var(--tone); }
