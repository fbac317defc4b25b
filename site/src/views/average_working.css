.sizes { align-items: start; display: grid; gap: 1rem; grid-template-columns: 1fr 1fr; }
input { min-width: 0; width: 100%; }
input:invalid { border-color: var(--destructive); }

.question { display: grid; gap: 0.5rem; }
.question p { font-weight: 600; }
button[aria-pressed="true"] { background: var(--primary); border-color: var(--primary); color: var(--primary-foreground); }
