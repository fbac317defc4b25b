aside { overflow: hidden; }
.overview { padding: 0.5rem clamp(0.75rem, 2vw, 1.25rem) 1rem; }
.overview :global([role="tabpanel"]) { padding-top: 0.8rem; }

@media (width >= 60rem) {
  aside { position: sticky; top: 1rem; }
  aside > :global(*) { max-height: calc(100dvh - 5.5rem); overflow-y: auto; }
}
