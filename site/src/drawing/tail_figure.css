.plot { border-bottom: 1px solid var(--muted-foreground); margin-bottom: 0.4rem; overflow: hidden; position: relative; }
svg { display: block; height: 5.5rem; width: 100%; }
polyline { fill: none; stroke: var(--muted-foreground); stroke-width: 1.5; vector-effect: non-scaling-stroke; }
.tail { fill: var(--tone); opacity: 0.65; }

.marker {
  border-left: 1px solid;
  color: var(--tone);
  font: 600 0.9rem var(--font-serif);
  inset-block: 1rem 0;
  padding-inline: 0.35rem;
  position: absolute;
  white-space: nowrap;
}

.marker.leftward { border-left: 0; border-right: 1px solid; translate: -100%; }
