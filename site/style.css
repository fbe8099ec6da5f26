@import "stet/look";

@palette { color: #e6c373; gray: cool }

:root {
  --font-heading: "Iowan Old Style", "Palatino Linotype", Palatino, Georgia, "Liberation Serif", serif;
  --gold: #eccf8a;
  --ivory: #f4ecda;
  --night: #0b1220;
  --panel: #131c2e;
  --raised: #1e2a42;
  --line: #33415e;
  --felt: #ff8f80;
}

body {
  background: radial-gradient(60rem 50rem at 26% 42%, #1b2b48, var(--night) 75%) fixed var(--night);
}

svg { display: block; }

/* Each pitch class has its own color, wherever it's shown. */
.tinted { --tint: oklch(0.8 0.14 calc(25 + var(--pitch-class) * 30)); }
