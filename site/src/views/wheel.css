.wheel { width: 100%; user-select: none; }
.ring { fill: none; stroke: var(--line); stroke-width: 1.5; }
.stop { fill: #5b6b8c; }
polygon { fill: #eccf8a12; stroke: #eccf8a66; stroke-width: 1.5; }

text { text-anchor: middle; dominant-baseline: central; }
.count { font: italic 30px var(--font-heading); fill: var(--ivory); }
.doubled { font-size: 16px; fill: var(--muted-foreground); }

/* The second turn keeps a bead's label upright. */
.bead {
  transform: rotate(var(--angle)) translateY(calc(-1 * var(--radius))) rotate(calc(-1 * var(--angle)));
  transition: transform 0.3s ease-in-out;
}

.bead circle { fill: var(--tint); transition: fill 0.3s; }
.halo { opacity: 0.25; }
.bead text { font-size: 16px; font-weight: 700; fill: var(--night); }

.muffled .halo { opacity: 0; }
.muffled .face { fill: var(--night); stroke: var(--felt); stroke-dasharray: 3 3; }
.muffled text { fill: var(--felt); text-decoration: line-through; }
