@import "stet/look";

@palette { color: #e6c373; gray: cool }

:root {
  --font-heading: "Iowan Old Style", "Palatino Linotype", Palatino, Georgia, "Liberation Serif", serif;
  --gold: #eccf8a;
  --ivory: #f4ecda;
  --night: #0b1220;
  --panel: #131c2e;
  --raised: #1e2a42;
  --line: #33415e;
  --felt: #ff8f80;

  /* The page is always dark, and these turn the look's grays to the blue of the hall. */
  --background: light-dark(#fff, #0b1220);
  --card: light-dark(#fff, #131c2e);
  --popover: light-dark(#fff, #182339);
  --secondary: light-dark(#f3f4f6, #1e2a42);
  --muted: light-dark(#f3f4f6, #1e2a42);
  --accent: light-dark(#f3f4f6, #233049);
  --muted-foreground: light-dark(#555, #a9b4c9);
}

/* A scroll bar that came with taller cards would push the sketch's buttons from under the pointer. */
@media (min-width: 56rem) {
  html { scrollbar-gutter: stable; }
}

body {
  background: radial-gradient(60rem 50rem at 26% 42%, #1b2b48, var(--night) 75%) fixed var(--night);
}

svg { display: block; }

/* Each pitch class has its own color, wherever it's shown. */
.tinted { --tint: oklch(0.8 0.14 calc(25 + var(--pitch-class) * 30)); }

.panel {
  display: grid;
  grid-template-columns: minmax(0, 1fr);
  gap: 0.5rem;
  padding: 0.625rem 0.875rem 0.75rem;
  border: 1px solid #ffffff14;
  border-radius: 0.75rem;
  background: var(--panel);
}

h2 { font: 400 1.2rem/1.3 var(--font-heading); letter-spacing: 0; color: var(--gold); }
.panel > header h2 { margin: 0; }
