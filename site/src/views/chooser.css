section { container-type: inline-size; }
section:focus-visible { outline: none; }
header { display: flex; flex-wrap: wrap; align-items: center; gap: 0.25rem 0; }
header > small { margin: 0 0.75rem 0 auto; }
.cross { color: var(--felt); }
.name-field { width: 11.5rem; }

.roots { display: grid; grid-template-columns: repeat(12, 1fr); gap: 0; }
.roots :global([role="tab"]) { justify-content: center; min-width: 0; margin: 0; padding-inline: 0; }
.roots :global([aria-selected="true"]) { color: var(--gold); }

.kinds { display: grid; grid-template-columns: repeat(8, minmax(0, 1fr)); gap: 0.25rem; margin: 0; padding: 0; }

.chord { position: relative; padding: 0; font-size: 0.78rem; white-space: nowrap; background: #1a2438; color: var(--muted-foreground); }
.chord.scale { grid-column: span 2; }
.chord.fits { background: #2b3b5c; color: var(--ivory); }
.chord:hover { background: #3a4e78; color: var(--ivory); }
.chord[aria-pressed="true"] { background: var(--gold); color: #2b1a05; --felt: #a32516; }

.chord:not(.fits)::after {
  content: "✕" / ", needs muffling";
  position: absolute;
  inset: 2px 3px auto auto;
  font-size: 0.5rem;
  line-height: 1;
  color: var(--felt);
}

@container (max-width: 30rem) {
  .name-field { width: 100%; }
  .kinds { grid-template-columns: repeat(4, minmax(0, 1fr)); }
}
