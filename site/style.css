@import "stet/look";

@palette { color: #1f4f63; gray: warm }

:root {
  --font-serif: Charter, "Iowan Old Style", "Sitka Text", Cambria, Georgia, "Liberation Serif", serif;
  --desk: light-dark(#f4f1ea, #151413);
  --paper: light-dark(#fffefb, #201e1c);
}

html, body { background: var(--desk); }
h1, h2 { font-family: var(--font-serif); }
h1, h2, p, dl, figure { margin: 0; }

/* Each status has a line as well as a color, so that nothing depends on color alone. */
.is-flagged { --tone: light-dark(#b3321a, #ff9a83); --line: wavy; }
.is-waiting { --tone: light-dark(#865600, #ecc063); --line: dashed; }
.is-unchecked { --tone: light-dark(#5b6270, #aab2c1); --line: dotted; }
.is-consistent { --tone: light-dark(#1d6f48, #77d2a2); --line: solid; }

.is-flagged, .is-waiting, .is-unchecked, .is-consistent {
  --tint: color-mix(in srgb, var(--tone) 9%, var(--paper));
}

.underlined {
  text-decoration: underline var(--line) var(--tone) 1.5px;
  text-decoration-skip-ink: none;
  text-underline-offset: 0.28em;
}

.paper {
  --background: var(--paper);
  background: var(--paper);
  border: 1px solid var(--border);
  border-radius: 0.6rem;
  box-shadow: 0 1px 2px rgb(60 40 10 / 5%), 0 10px 30px -14px rgb(60 40 10 / 16%);
}

.eyebrow {
  color: var(--muted-foreground);
  font: 600 0.75rem var(--font-sans);
  letter-spacing: 0.07em;
  text-transform: uppercase;
}

figcaption { color: var(--muted-foreground); font-size: 0.8rem; margin: 0; text-align: center; }
