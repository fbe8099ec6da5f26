.harp {
  position: relative;
  aspect-ratio: 1;
  user-select: none;
  -webkit-user-select: none;
}

/* The strings have a layer of their own, so that the frame isn't painted again as they move. */
#strings { position: absolute; inset: 0; width: 100%; will-change: transform; touch-action: none; cursor: pointer; }
#strings.damping { cursor: grab; }

/* A harpist finds their way by the red C strings and the dark F strings. */
.gut { stroke: #e9dfc8; }
.letter-c .gut { stroke: #f0584a; }
.letter-f .gut { stroke: #5f8fe8; }

.muffled .gut { stroke-opacity: 0.3; stroke-dasharray: 3 5; }
.muffled text { opacity: 0.4; }
.mark { stroke: var(--felt); stroke-width: 3; stroke-linecap: round; }

.pin { fill: #f6dd9a; }
.string text { font-size: 10px; font-weight: 700; letter-spacing: -0.06em; text-anchor: middle; fill: #40230c; }

.disc { fill: #f3dfa9; stroke: #6d4715; transition: rotate 0.25s, fill 0.25s; }
.disc path { stroke-width: 2; stroke-linecap: round; }
.disc.gripping { rotate: 60deg; fill: #47200f; }
.disc.gripping path { stroke: #ffeab0; }

.blur { fill: var(--tint); opacity: 0.5; }
.swing { fill: none; stroke: var(--tint); animation: swing 67ms ease-in-out infinite alternate; }
.string:nth-child(3n) .swing { animation-duration: 53ms; }
.string:nth-child(3n + 1) .swing { animation-duration: 79ms; }

@keyframes swing {
  to { scale: -1 1; }
}

.palm { fill: #f5d3b8; opacity: 0.55; }
.palm path { stroke: #f5d3b8; stroke-width: 21; stroke-linecap: round; }

@media (prefers-reduced-motion: reduce) {
  .swing { animation: none; scale: 0.3 1; }
}
