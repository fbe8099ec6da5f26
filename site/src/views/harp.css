.harp {
  position: relative;
  aspect-ratio: 1;
  user-select: none;
  -webkit-user-select: none;
}

/* The strings have a layer of their own, so that the frame isn't painted again as they move. */
#strings { position: absolute; inset: 0; width: 100%; will-change: transform; }

/* A harpist finds their way by the red C strings and the dark F strings. */
.gut { stroke: #e9dfc8; }
.letter-c .gut { stroke: #f0584a; }
.letter-f .gut { stroke: #5f8fe8; }

.pin { fill: #f6dd9a; }
.string text { font-size: 10px; font-weight: 700; letter-spacing: -0.06em; text-anchor: middle; fill: #40230c; }

.disc { fill: #f3dfa9; stroke: #6d4715; transition: rotate 0.25s, fill 0.25s; }
.disc path { stroke-width: 2; stroke-linecap: round; }
.disc.gripping { rotate: 60deg; fill: #47200f; }
.disc.gripping path { stroke: #ffeab0; }
