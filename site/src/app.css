.app {
  margin-inline: auto;
  max-width: 86rem;
  padding: 0 clamp(0.75rem, 2.5vw, 2rem) 1rem;
}

.masthead { align-items: center; display: flex; flex-wrap: wrap; gap: 0.4rem 0.7rem; padding-block: 1rem; }
.masthead h1 { flex: 1 0 auto; font-size: 1.35rem; }
.masthead p { align-items: center; display: flex; font-size: 0.85rem; gap: 0.4rem; }

.desk { align-items: start; display: grid; gap: 1.25rem; grid-template-columns: minmax(0, 1fr); }

@media (width >= 60rem) {
  .desk { grid-template-columns: minmax(0, 1fr) min(35rem, 46%); }
}
